// The lemmas that the picker's claims rest on, and the proof that nothing is out of reach.
part of picker

proof fn stays_best_when_opened(
  way: Arrangement,
  outer: Arrangement,
  inner: Arrangement,
  target: Ratio,
  needs: Needs,
) {
  require is_finish_of(way, outer), is_best_of_row(way, outer, target, needs)
  require way.stages.get(outer.stages.size) is some(stage)
    and inner.stages == outer.stages + [stage]
  require identical(inner.share, outer.share)

  claim is_finish_of(way, inner) and is_best_of_row(way, inner, target, needs)
}

proof fn a_tie_can_stand_in(
  ways: [Arrangement],
  row: Int,
  way: Arrangement,
  opened: Arrangement,
  target: Ratio,
  needs: Needs,
) {
  require is_ranked(ways, target), is_complete(ways, opened, needs), 0 <= row < ways.size
  require share_a_row(ways[row], way, opened)
  require not is_better(way, ways[row], target), not is_better(ways[row], way, target)

  claim is_ranked(ways.with_item_at(row, way), target)
  claim is_complete(ways.with_item_at(row, way), opened, needs)

  prove every other in ways {
    is_better(other, way, target) == is_better(other, ways[row], target)
      and is_better(way, other, target) == is_better(ways[row], other, target)
  }
}

// Whatever could be built and fits can be reached, by selecting the row for each of its stages and
// opening it. This is only here to be proved, and it's code because a claim can't edit a Picker.
pub fn reach(catalog: Frozen<Catalog>, target: Ratio, wanted: Arrangement) -> Picker {
  proved require identical(wanted.share, catalog.bare_motor.share)
  proved require fits(wanted.stages, catalog.needs)

  claim never panics
  claim result.selection() is some(way) and way.stages == wanted.stages

  var picker = Picker.new(catalog, target)
  for next in 0..max_stages {
    invariant picker.level.opened.stages.size == next and is_finish_of(wanted, picker.level.opened)

    row = picker.level.ways.value.find_where(way => way.stages.get(next) == wanted.stages.get(next))
    picker.select(row else panic("every next stage has a row"))
    if picker.stage_to_open() is none { break }
    picker.open()
  }

  picker
}
