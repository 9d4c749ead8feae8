// The text around the tank.
part diary_page, help, map_legend

import extra/term_ui as ui
import extra/tui { Frame, Run, Style }
import unicode/wrapping
import ./app { App }
import ./cast { Who, cichlids }
import ./daylight { clock_time, day_of }
import ./diary { Entry }
import ./keys
import ./news
import ./pecking { Cause }
import ./picture { Tint, rgb, tint_of, tint_of_mark }
import ./place { side_of }
import ./scape
import ./territory
import ./tank { Tank, Verdict, days_to_win, most_chases }
import ./trouble { Mark, TroubleMap }

pub const paper = Style { color: rgb(205, 214, 222).color(), background: picture.backdrop.color() }
const gray = rgb(125, 138, 152)
const red = rgb(255, 130, 120)
const gold = rgb(255, 214, 70)
const green = rgb(130, 225, 130)

fn plain(text: Str) -> Run { Run { text, style: paper } }

fn ink(tint: Tint) -> Style { Style { ..paper, color: tint.color() } }

fn inked(text: Str, tint: Tint) -> Run { Run { text, style: ink(tint) } }

pub fn heading(app: App) {
  (now, food) = (app.tank.now, app.tank.food)
  pace = match app.pace {
    :paused => "paused"
    :normal => if app.tank.light() == :bright { "☼" } else { "☾" }
    :fast => "fast"
  }

  chases = app.tank.today().chases.size
  stars = min(app.tank.peaceful_days, days_to_win)
  ui.row(() => {
    ui.styled_text(
      [
        plain("Day {day_of(now)} {clock_time(now)} {pace}  "),
        inked("Chases {chases}/{most_chases}  ", if chases > most_chases { red } else { green }),
        inked("★".repeat(stars) + "☆".repeat(days_to_win - stars) + " ", gold),
      ],
      wraps: false,
    )
    ui.spacer()
    ui.label("Flakes {food.meals.size} eaten, {food.sunk.size} sunk, {food.sinking.size} falling")
  })
}

// Each fish's name, above a dot for each flake that it needs today, and a mark if it's restless.
pub fn roster(tank: Tank) {
  ui.styled_text(Who.all.map(who => inked(who.title.pad_end(8), tint_of(who))), wraps: false)
  ui.styled_text(Who.all.map(who => belly(tank, who)), wraps: false)
}

fn belly(tank: Tank, who: Who) -> Run {
  missing = max(who.kind.need - tank.eaten_today(who), 0)
  dots = "●".repeat(who.kind.need - missing) + "○".repeat(missing)
  mood = if tank.is_restless(who) { " !" } else { "  " }
  inked(dots + mood + " ".repeat(6 - who.kind.need), if missing == 0 { green } else { gray })
}

pub fn status(app: App) { ui.styled_text([status_text(app)], wraps: false) }

fn status_text(app: App) -> Run {
  if app.notice.message is some(message) { return plain(message.words()) }
  if app.held is some(stone) {
    return plain(
      "You're holding a {stone.shape.name}. ←→ moves it, t turns it and Space sets it down."
    )
  }

  if app.diary is not none {
    return plain("Tab or 1 to 0 turns to another fish, ↑↓ scrolls, and d closes the diary.")
  }

  if news.latest_chase(app.tank) is some(chase) { return inked(chase, red) }
  if app.overlay is :claims {
    plain(claims_legend(app.tank))
  } else {
    inked(news.advice(app.tank), gold)
  }
}

// The cichlids in their pecking order, with the size of each one's territory.
fn claims_legend(tank: Tank) -> Text {
  ranked = tank.pecking.order().filter(who => who.kind == :cichlid)
  rooms = ranked.map(who => "{who.title} {tank.home_of(who)?.room else 0}").join(" > ")
  "Cells held: {rooms}. Each needs {territory.room_needed}. × is disputed."
}

// Puts the report on yesterday over the top of the water.
pub fn morning_report(edit frame: Frame, tank: Tank) {
  var lines = List<(Text, Tint)>()
  for at, text in news.morning_report(tank) {
    tint = if at > 0 { gray } else if tank.peaceful_days > 0 { green } else { red }
    for line in wrapping.at_spaces(text, F64(frame.columns), word => F64(word.char_count())) {
      lines.push((line, tint))
    }
  }

  width = lines.map(((line, _)) => Int(line.char_count())).max() else return
  left = (frame.columns - width) / 2

  // It moves up if its end would be lost, but leaves the top row to the hand.
  top = (frame.rows - lines.size).clamp(1, 3)
  for at, (line, tint) in lines {
    frame.put(left - 2, top + at, " ".repeat(width + 4), paper)
    frame.put(left + (width - line.char_count()) / 2, top + at, line, ink(tint))
  }
}

pub fn key_line(tank: Tank) {
  hints: List<(Str, Text)> = [
    ("Space", "rock"),
    ("t", "turn"),
    ("p", "plant {scape.max_plants - tank.scape.plants.size}"),
    ("f", "feed {tank.pinches_left}"),
    ("o", "claims"),
    ("w", "map"),
    ("d", "diary"),
    ("?", "help"),
    ("q", "quit"),
  ]

  // It fits 80 columns only if the last gap is narrower.
  runs = hints.flat_map(((key, does)) => {
    gap = match key {
      "q" => ""
      "?" => " "
      else => "  "
    }

    [plain(key), inked(" {does}{gap}", gray)]
  })

  ui.styled_text(runs, wraps: false)
}
