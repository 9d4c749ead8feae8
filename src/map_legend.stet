// The two lines that take the roster's place while the trouble map is on.
part of panels

const marks_explained = [(Mark.rival, "sees rival"), (:tetra, "tetras"), (:loach, "loaches")]

pub fn map_legend(map: TroubleMap, today: Verdict) {
  ui.styled_text(cichlids.map(who => tally(map, who)).join([plain("  ")]), wraps: false)

  chases = plain("Chases: {news.chases_by_cause(today, Cause.all)} ")
  letters =
    marks_explained.map(((mark, meaning)) => inked(" {mark.glyph}={meaning}", tint_of_mark(mark)))
  ui.styled_text([chases] + letters, wraps: false)
}

fn tally(map: TroubleMap, who: Who) -> List<Run> {
  water = map.waters.first_where(one => one.owner == who)
    else return [inked("{who.title} would have no cave", tint_of(who))]

  warning = if water.marks.size < territory.room_needed { "!" } else { "" }
  counts = marks_explained.map(
    ((mark, _)) => inked(" {mark.glyph}{water.count_of(mark)}", tint_of_mark(mark))
  )
  [inked("{who.title} {water.marks.size}{warning}", tint_of(who))] + counts
}
