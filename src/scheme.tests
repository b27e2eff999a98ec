import ./formula { Formula, Term }
import ./growth { Growth }
import ./rule { Opening }
import ./tests/helpers { number }

fn indexed() -> Rule {
  Rule {
    method: :grown(Growth { basis: :rounded, index: "cpi" }),
    opening: Opening { published: number("100"), unrounded: number("100") },
  }
}

fn twice(source: Str) -> Rule {
  Rule {
    method: :derived(Formula { terms: [Term { factor: number("2"), basis: :rounded, source }] }),
  }
}

fn link(rules: [(Text, Rule)]) -> Scheme { Scheme(2024, Map.of_pairs(rules)) }

test "an amount uses this year's sources, even if they're written after it" {
  scheme = link([("c", twice("b")), ("b", twice("a")), ("a", indexed())])
  factors: Factors = Map.of_pairs([("cpi", number("1.1"))])
  figures = scheme.next_figures(2025, scheme.first_figures(), factors)
  expect scheme.names.map(name => "{name} {figures[name].published}") == ["c 440", "b 220", "a 110"]
}

expect link([("a", twice("b"))]) fails BadLink.unknown_source("a", "b")
expect link([("a", twice("a"))]) fails BadLink.circle(["a"])
expect link([("a", twice("b")), ("b", twice("a"))]) fails BadLink.circle(["a", "b"])
