import ./grid { Spot }
import ./pecking { Meeting, fight }
import ./trouble { Water }

test "a cichlid's tally has a warning below 40 cells" {
  (cells, shown) = each((0, "Otto 0!"), (39, "Otto 39!"), (40, "Otto 40"))
  water = Water { owner: :otto, marks: List.filled(cells, (Spot { x: 0, y: 0 }, Mark.quiet)) }
  expect tally(TroubleMap { scape: scape.Scape.bare(), waters: [water] }, :otto)[0].text == shown
}

test "the map's two lines fit 80 columns, with hundreds of each mark and dozens of each cause" {
  spot = Spot { x: 0, y: 0 }
  marks = Mark.all.flat_map(mark => List.filled(200, (spot, mark)))
  waters = cichlids[..each(0, 3)].map(owner => Water { owner, marks })
  chases = Cause.all.flat_map(cause => List.filled(99, Meeting { ..fight(:otto, :pip), cause }))

  var session = ui.Session.new((80, 2))
  screen = session.render((edit provider) => with ui.View = edit provider {
    map_legend(
      TroubleMap { scape: scape.Scape.bare(), waters },
      Verdict { day: 1, chases, hungry: [], restless: [] },
    )
  })

  expect not screen.text().contains("…") and screen.text().contains("L=loaches")
}
