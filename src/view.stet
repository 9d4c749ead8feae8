// What the screen shows, and what each key does.
import extra/term_ui as ui
import extra/tui { Frame, Style }
import ./app { App }
import ./grid { columns }
import ./picture { Picture, rgb }

const paper = Style { color: rgb(205, 214, 222).color(), background: picture.room.color() }

// How many columns the hand moves with Shift.
const stride = 8

// This runs again after every key or timer, so the state changes only inside a handler.
pub fn show(edit app: App) {
  ui.column(height: :fill, style: paper, () => {
    ui.label("Peace in the Fish Tank", align: :center)
    ui.canvas((edit frame) => draw_tank(edit frame, app))
    ui.label(status(app), align: :center)
    ui.key_help()
  })

  hand_keys(edit app)
  if ui.is_pressed(:char('q'), help: "quit") { ui.quit() }
}

fn hand_keys(edit app: App) {
  if ui.is_pressed(:left) or ui.is_pressed(:char('h')) { app.move_hand(-1) }
  if ui.is_pressed(:right) or ui.is_pressed(:char('l')) { app.move_hand(1) }
  if ui.is_pressed(:left, mods: :shift) or ui.is_pressed(:char('H')) { app.move_hand(-stride) }
  if ui.is_pressed(:right, mods: :shift) or ui.is_pressed(:char('L')) { app.move_hand(stride) }
  if ui.is_pressed(:char(' ')) or ui.is_pressed(:enter) { app.lift_or_set_down() }
  if ui.is_pressed(:char('t')) { app.turn() }
}

fn status(app: App) -> Text {
  if not app.notice.is_empty() { return app.notice }
  if app.held is some(stone) {
    return "You're holding a {stone.shape.name}. Space sets it down."
  }

  ""
}

fn draw_tank(edit frame: Frame, app: App) {
  var scene = Picture.new()
  scene.paint_water()
  scene.paint_rocks(app.scape)
  scene.paint_hand(app.hand, app.scape.ground(app.hand))
  if app.ghost() is some(ghost) { scene.paint_ghost(ghost) }

  top = max((frame.rows - picture.height) / 2, 0)
  scene.show(edit frame, left_edge(frame.columns, app.hand), top)
}

// The tank is centered in a wide frame. In a narrow one, it scrolls to keep this column in view.
fn left_edge(width: Int, focus: Int) -> Int {
  if width >= columns {
    (width - columns) / 2
  } else {
    (width / 2 - focus).clamp(width - columns, 0)
  }
}
