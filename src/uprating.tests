import ./rule { MissingIndex }
import ./rules_file

const rules = """
  start 2024
  amount pension
    value 100
    grow from unrounded by cpi
    round nearest 1
  amount top_up
    derive 110 - rounded pension
  """

fn top_ups(changes: Str, through: Year) -> List<Text> {
  scheme = rules_file.read(rules)
  states = run(scheme, indices.read("year,cpi\n{changes}"), start(scheme), through)
  states.map(state => "{state.year}: {state.figures["top_up"].published}")
}

expect top_ups("2025,0.4\n2026,0.4\n2027,5", 2026) == ["2024: 10", "2025: 10", "2026: 9"]
expect top_ups("2025,1\n2027,1", 2027) fails MissingIndex { index: "cpi", year: 2026 }
expect top_ups("2025,10", 2025) == ["2024: 10", "2025: 0"]
expect top_ups("2025,10\n2026,1", 2026) fails BelowZero { name: "top_up", year: 2026 }
