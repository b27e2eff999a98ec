import ./tests/helpers { history }

fn from(basis: Basis) -> Text { "value 100; grow from {basis.name} by cpi; round nearest 1" }

test "small rises are lost from a rounded figure, and add up in an unrounded base" {
  expect history(from(:rounded), [0.4, 0.4]) == "100 on 100.4 indexed, 100 on 100.4 indexed"
  expect history(from(:unrounded), [0.4, 0.4]) == "100 on 100.4 indexed, 101 on 100.8016 indexed"
}

test "a cut that protection blocks isn't taken out of the next rise" {
  lines = from(each(Basis.all))
  expect history(lines, [-10, 10]) == "90 indexed, 99 indexed"
  expect history("{lines}; protected", [-10, 10]) == "100 protected, 110 indexed"
}

test "a minimum rise counts only when the index gives less" {
  expect history("{from(each(Basis.all))}; minimum rise 10%", [1, 20])
    == "110 minimum rise, 132 indexed"
}

test "without a catch-up, a frozen year's rise is lost" {
  expect history("{from(each(Basis.all))}; freeze 2025", [10, 10]) == "100 frozen, 110 indexed"
}

test "a late catch-up restores the whole level, and only once" {
  lines = "{from(each(Basis.all))}; freeze 2025; catch up in 2027; catch up in 2028"
  expect history(lines, [10, 100, 10, 0]) == "100 frozen, 200 indexed, 242 catch-up, 242 indexed"
}

test "a catch-up can come in stages" {
  lines = "{from(each(Basis.all))}; freeze 2025; catch up 50% in 2026; catch up in 2027"
  expect history(lines, [20, 0, 0]) == "100 frozen, 110 catch-up, 120 catch-up"
}

test "a catch-up never cuts, though the index fell during the freeze" {
  lines = "{from(each(Basis.all))}; freeze 2025; catch up in 2026"
  expect history(lines, [-20, 10]) == "100 frozen, 110 indexed"
}

test "a freeze beats a minimum rise, which a catch-up then restores" {
  lines = "{from(each(Basis.all))}; freeze 2025; minimum rise 5; catch up in 2026"
  expect history(lines, [0, 0]) == "100 frozen, 110 catch-up"
}

test "a catch-up from a rounded figure repeats the rounding of the frozen years" {
  lines = "{from(:rounded)}; catch up in 2026"
  expect history(lines, [0.6, 0.6]) == "101 on 100.6 indexed, 102 on 101.606 indexed"
  expect history("{lines}; freeze 2025", [0.6, 0.6]) == "100 frozen, 102 catch-up"
  expect history(lines, [0.4, 0.4]) == "100 on 100.4 indexed, 100 on 100.4 indexed"
  expect history("{lines}; freeze 2025", [0.4, 0.4]) == "100 frozen, 100 on 100.4 indexed"
}
