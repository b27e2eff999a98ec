import ./tests/helpers { history, hundred_from }

test "small rises are lost from a rounded figure, and add up in an unrounded base" {
  expect history(hundred_from(:rounded), [0.4, 0.4]) == "100 on 100.4 indexed, 100 on 100.4 indexed"
  expect history(hundred_from(:unrounded), [0.4, 0.4])
    == "100 on 100.4 indexed, 101 on 100.8016 indexed"
}

test "a cut that protection blocks isn't taken out of the next rise" {
  lines = hundred_from(each(Basis.all))
  expect history(lines, [-10, 10]) == "90 indexed, 99 indexed"
  expect history("{lines}; protected", [-10, 10]) == "100 protected, 110 indexed"
}
