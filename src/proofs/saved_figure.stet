// Why figures are restored just as they were saved.
part of saved_figure

pub proof fn have_one_meaning(
  saved: SavedFigures,
  a: Figures,
  b: Figures,
  scheme: Scheme,
  rounds: Bool,
) {
  require stand_for(saved, a, scheme, rounds), stand_for(saved, b, scheme, rounds)
  claim identical(a, b)

  maps_go_by_entries()
  prove every at in 0..saved.size { a.value_at(at) == b.value_at(at) } by {
    if a.value_at(at).unfrozen is some(one) and b.value_at(at).unfrozen is some(other) {
      fraction.equal_values_are_equal(
        one.published,
        other.published,
        one.published.top(),
        one.published.bottom(),
      )
      fraction.equal_values_are_equal(
        one.unrounded,
        other.unrounded,
        one.unrounded.top(),
        one.unrounded.bottom(),
      )
    }
  }
}
