// Minimum rises, and the lead that they can give a published figure over its unrounded one.
import server/scenarios
import ../figure { Basis }
import ./command { golden, output_of, scheduled, with_files }
import ./helpers { decade, history, hundred_from }

test "a minimum rise counts only when the index gives less" {
  expect history("{hundred_from(each(Basis.all))}; minimum rise 10%", [1, 20])
    == "110 minimum rise, 132 indexed"
}

test "a minimum rise of less than a step takes a figure ever further above its base" {
  expect decade("grow from unrounded by cpi; round nearest 5; minimum rise 1%")
    == "105 110 115 120 125 130 135 140 145 150 on 121.90"
}

test "from a rounded figure, it stays within a step" {
  expect decade("grow from rounded by cpi; round nearest 5; minimum rise 1%")
    == "105 110 115 120 125 130 135 140 145 150 on 147.90"
}

test "when the minimum ends, a figure falls back, or waits for its base if it's protected" {
  lines = "grow from unrounded by cpi; round nearest 5; minimum rise 1% in 2025-2027"
  expect decade(lines) == "105 110 115 110 110 115 115 115 120 120 on 121.90"
  expect decade("{lines}; protected") == "105 110 115 115 115 115 115 115 120 120 on 121.90"
}

test "a freeze beats a minimum rise, and only protection keeps a lead after it ends"
    with scenarios {
  rules = """
    start 2024
    amount falls
      value 100
      grow from unrounded by cpi
      round nearest 5
      minimum rise 1% in 2025-2026
    amount held
      value 100
      grow from unrounded by cpi
      round nearest 5
      minimum rise 1% in 2025-2026
      protected
    amount paused
      value 100
      grow from unrounded by cpi
      round nearest 5
      minimum rise 1% in 2025-2026
      freeze 2025
    amount double
      derive rounded falls * 2
      freeze 2025
    """
  with_files(rules, "year,cpi\n2025,1\n2026,1\n2027,1\n", () => {
    output = output_of("rules indices")
    expect scheduled(output, "paused") == "100 frozen, 105 minimum rise, 100 indexed"
    expect scheduled(output, "falls") == "105 minimum rise, 110 minimum rise, 105 indexed"
    expect scheduled(output, "held") == "105 minimum rise, 110 minimum rise, 110 protected"
    expect output == golden("minimum_rise_ends.txt")
  })
}
