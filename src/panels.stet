// The text around the tank.
part diary_page

import extra/term_ui as ui
import extra/tui { Run, Style }
import ./app { App }
import ./cast { Who }
import ./daylight { clock_time, day_of }
import ./diary { Entry }
import ./picture { Tint, rgb, tint_of }
import ./place { side_of }
import ./scape
import ./tank { Tank }

pub const paper = Style { color: rgb(205, 214, 222).color(), background: picture.room.color() }
const gray = rgb(125, 138, 152)
const red = rgb(255, 130, 120)
const green = rgb(130, 225, 130)

fn plain(text: Str) -> Run { Run { text, style: paper } }

fn inked(text: Str, tint: Tint) -> Run {
  Run { text, style: Style { ..paper, color: tint.color() } }
}

pub fn heading(app: App) {
  (now, food) = (app.tank.now, app.tank.food)
  pace = match app.pace {
    :paused => "paused"
    :normal => if app.tank.light() == :bright { "☼" } else { "☾" }
    :fast => "fast"
  }

  ui.row(gap: 1, () => {
    ui.label("Day {day_of(now)} {clock_time(now)} {pace}")
    ui.spacer()
    ui.label(
      "Flakes {food.meals.size} eaten, {food.settled.size} sunk, {food.sinking.size} falling"
    )
  })
}

// Each fish's name, above a dot for each flake that it needs today.
pub fn roster(tank: Tank) {
  ui.styled_text(Who.all.map(who => inked(who.title.pad_end(8), tint_of(who))), wraps: false)
  ui.styled_text(Who.all.map(who => belly(tank, who)), wraps: false)
}

fn belly(tank: Tank, who: Who) -> Run {
  missing = max(who.kind.need - tank.eaten_today(who), 0)
  dots = "●".repeat(who.kind.need - missing) + "○".repeat(missing)
  inked(dots + " ".repeat(8 - who.kind.need), if missing == 0 { green } else { gray })
}

pub fn status(app: App) { ui.styled_text([status_text(app)], wraps: false) }

fn status_text(app: App) -> Run {
  if not app.notice.is_empty() { return plain(app.notice) }
  if app.held is some(stone) {
    return plain("You're holding a {stone.shape.name}. Space sets it down.")
  }

  if app.diary is not none {
    return plain("Tab or 1 to 0 turns to another fish, ↑↓ scrolls, and d closes the diary.")
  }

  plain("")
}

pub fn key_line(tank: Tank) {
  keys: List<(Str, Text)> = [
    ("←→", "hand"),
    ("Space", "rock"),
    ("t", "turn"),
    ("p", "plant {scape.max_plants - tank.scape.plants.size}"),
    ("f", "feed {tank.pinches_left}"),
    ("o", "claims"),
    ("d", "diary"),
    ("q", "quit"),
  ]
  ui.styled_text(
    keys.flat_map(((key, does)) => [plain(key), inked(" {does}  ", gray)]),
    wraps: false,
  )
}
