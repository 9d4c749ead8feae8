// The panel that shows one fish's diary.
part of panels

pub const diary_width = 40

pub fn diary_page(tank: Tank, who: Who) {
  entries = diary.entries(who, tank.food, tank.pecking)
  ui.panel(
    "{who.title}'s diary",
    width: :fixed(diary_width),
    height: :fill,
    border_style: ink(tint_of(who)),
    () => {
      rank = tank.pecking.order().find(who) else panic("every fish is in the order")
      ui.label("Size {who.size} {who.kind.name}, no. {rank + 1} in pecking order")
      ui.label("Now {tank.of(who).activity.name.replace("_", " ")}")

      flakes = entries.sum(entry => entry.flakes())
      retreats = entries.count(entry => entry.is_retreat())
      ui.label(
        "Ate {flakes.with_noun("flake", "flakes")}, retreated {retreats.with_noun("time", "times")}"
      )
      if who.kind == :cichlid { ui.label(scores(tank, who)) }

      subheading("Favorite places")
      for (place, ticks) in tank.of(who).favorite_places().first_items(3) {
        share = "{ticks * 100 / tank.now}%"
        ui.label("{share.pad_start(4)} {place.setting.words}, {place.side.words}")
      }

      subheading("Meals and meetings")
      ui.component(who.name, () => entry_list(entries))
    },
  )
}

fn subheading(text: Str) { ui.styled_text([inked(text, gray)], wraps: false) }

// Wins and losses against the other cichlids.
fn scores(tank: Tank, who: Who) -> Text {
  rivals = Who.all.filter(other => other.kind == :cichlid and other != who)
  rivals
    .map(other => {
      score = tank.pecking.score(who, other)
      "{score.wins}-{score.losses} with {other.title}"
    })
    .join(", ")
}

fn entry_list(entries: [Entry]) {
  if entries.is_empty() { return ui.label("Nothing yet.") }

  ui.scroll_list("entries", entries.size, takes_focus: false, at => {
    entry = entries[at]
    time = inked("d{day_of(entry.at)} {clock_time(entry.at)} ", gray)
    ui.styled_text([time, describe(entry)], wraps: false)
  })

  keys.on_scroll(rows => ui.scroll_by("entries", rows))
}

fn describe(entry: Entry) -> Run {
  side = side_of(entry.spot).words
  match entry.event {
    :ate(flakes) => inked("Ate {flakes.with_noun("flake", "flakes")}, {side}", green)
    :retreated(other, true) => inked("Lost to {other.title}, {side}", red)
    :retreated(other, false) => inked("Fled {other.title}, {side}", red)
    :chased(other, true) => plain("Beat {other.title}, {side}")
    :chased(other, false) => plain("Chased {other.title}, {side}")
  }
}
