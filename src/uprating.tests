import ./rule { MissingIndex }
import ./tests/helpers { history, scheme_of, summary }

const top_up =
  "derive 110 - rounded b; amount b; value 100; grow from unrounded by cpi; round nearest 1"

test "a run stops in the year that it's asked to, and needs an index for each until then" {
  scheme = scheme_of(top_up)
  cpi = indices.read("year,cpi\n2025,0.4\n2026,0.4\n2027,5\n2029,1")
  expect run(scheme, cpi, start(scheme), 2026).map(state => "{state.year}: {summary(state)}")
    == ["2024: 10 opening value", "2025: 10 derived", "2026: 9 derived"]
  expect run(scheme, cpi, start(scheme), 2029) fails MissingIndex { index: "cpi", year: 2028 }
}

test "an amount may fall to zero, but not below it" {
  expect history(top_up, [10]) == "0 derived"
  expect history(top_up, [10, 1]) fails BelowZero { name: "a", year: 2026 }
}
