import ./tests/helpers { decade, history, hundred_from }

test "small rises are lost from a rounded figure, and add up in an unrounded base" {
  expect history(hundred_from(:rounded), [0.4, 0.4]) == "100 on 100.4 indexed, 100 on 100.4 indexed"
  expect history(hundred_from(:unrounded), [0.4, 0.4])
    == "100 on 100.4 indexed, 101 on 100.8016 indexed"
}

test "a cut that protection blocks isn't taken out of the next rise" {
  lines = hundred_from(each(Basis.all))
  expect history(lines, [-10, 10]) == "90 indexed, 99 indexed"
  expect history("{lines}; protected", [-10, 10]) == "100 protected, 110 indexed"
}

test "a minimum rise counts only when the index gives less" {
  expect history("{hundred_from(each(Basis.all))}; minimum rise 10%", [1, 20])
    == "110 minimum rise, 132 indexed"
}

test "a minimum rise of less than a step takes a figure ever further above its base" {
  expect decade("grow from unrounded by cpi; round nearest 5; minimum rise 1%")
    == "105 110 115 120 125 130 135 140 145 150 on 121.90"
}

test "from a rounded figure, it stays within a step" {
  expect decade("grow from rounded by cpi; round nearest 5; minimum rise 1%")
    == "105 110 115 120 125 130 135 140 145 150 on 147.90"
}

test "when the minimum ends, a figure falls back, or waits for its base if it's protected" {
  lines = "grow from unrounded by cpi; round nearest 5; minimum rise 1% in 2025-2027"
  expect decade(lines) == "105 110 115 110 110 115 115 115 120 120 on 121.90"
  expect decade("{lines}; protected") == "105 110 115 115 115 115 115 115 120 120 on 121.90"
}
