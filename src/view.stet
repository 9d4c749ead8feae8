// What the screen shows, and what each key does.
import extra/term_ui as ui
import extra/tui { Frame, Style }
import ./app { App }
import ./grid { columns }
import ./picture { Picture, rgb }

const paper = Style { color: rgb(205, 214, 222).color(), background: picture.room.color() }

// This runs again after every key or timer, so the state changes only inside a handler.
pub fn show(edit app: App) {
  ui.column(height: :fill, style: paper, () => {
    ui.label("Peace in the Fish Tank", align: :center)
    ui.canvas((edit frame) => draw_tank(edit frame, app))
    ui.key_help()
  })

  if ui.is_pressed(:char('q'), help: "quit") { ui.quit() }
}

fn draw_tank(edit frame: Frame, app: App) {
  var scene = Picture.new()
  scene.paint_water()
  scene.paint_rocks(app.scape)
  scene.show(edit frame, (frame.columns - columns) / 2, 0)
}
