import ./helpers { number }
import ./indices
import ./rules_file
import ./uprating

// Files like this one are on users' disks, and the proofs don't say how a number is spelled.
const earlier_file: [u8] = embed "golden/saved.json"

test "a file that an earlier release saved is read, and written back as it was" {
  text = earlier_file.utf8_lossy()
  state = read(text, rules_file.read("start 2024\namount a\nderive 1"))
  expect state.figures["a"].shortfall == number("-1/200")
  expect write(state) == text
}

// An amount that an earlier release saved at 100, with a shortfall of 3 that it never rounded.
const unrounded_shortfall: [u8] = embed "golden/unrounded_shortfall.json"

fn caught_up(lines: Str, change: Str) -> Text {
  scheme = rules_file.read(
    "start 2024\namount a\nvalue 100\ngrow from rounded by cpi\nfreeze 2025\ncatch up in 2026\n{lines}"
  )
  state = read(unrounded_shortfall.utf8_lossy(), scheme)
  now = run(scheme, indices.read("year,cpi\n2026,{change}"), state, 2026)[1].figures["a"]
  "{now.published} on {now.unrounded}, {now.reason.label}"
}

test "an earlier release's unfrozen figure is its published figure plus its shortfall" {
  expect caught_up("round up 5", "1") == "105 on 101, indexed"
  expect caught_up("round up 5", "2") == "110 on 110, catch-up"
}

test "a catch-up doesn't cut an unrounded figure to an unfrozen one that's between steps" {
  expect caught_up("round down 10\nprotected", "4") == "100 on 104, indexed"
}

test "an earlier release's unfrozen base of 102 is taken to have been published by its rule" {
  (step, expected) = each(("5", "200"), ("1", "204"))
  lines = "round down {step}\nprotected\nceiling 100 in 2026\ncatch up in 2027"
  scheme = rules_file.read("start 2024\namount a\nvalue 100\ngrow from unrounded by cpi\n{lines}")
  state = read(unrounded_shortfall.utf8_lossy(), scheme)
  states = run(scheme, indices.read("year,cpi\n2026,1\n2027,100"), state, 2027)
  expect states[2].figures["a"].unrounded == number(expected)
}
