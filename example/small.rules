start 2024

amount adult
  value 100
  grow from unrounded by cpi
  round nearest 1
  protected
  paid 52 times to 10

amount couple
  derive 150% * rounded adult

order adult < couple
