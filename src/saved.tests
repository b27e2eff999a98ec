import ./helpers { number }
import ./rules_file

// Files like this one are on users' disks, and the proofs don't say how a number is spelled.
const earlier_file: [u8] = embed "golden/saved.json"

test "a file that an earlier release saved is read, and written back as it was" {
  text = earlier_file.utf8_lossy()
  state = read(text, rules_file.read("start 2024\namount a\nderive 1"))
  expect state.figures["a"].shortfall == number("-1/200")
  expect write(state) == text
}
