// What the screen shows, and what each key's command does.
import extra/term_ui as ui
import extra/tui { Frame, Key }
import ./app { App }
import ./grid { columns }
import ./keys { Command }
import ./panels
import ./picture { Picture }

// The picture, and the lines of text above and below it.
const full_height = picture.height + 5

const beat = 100ms
const notice_time = 4s

// This runs again after every key or timer, so the state changes only inside a handler.
pub fn show(edit app: App) {
  // How many columns the layout leaves for the tank. None is in view if it leaves no row.
  var view_width: Size = 0
  ui.with_size((width, height) => {
    full_width = if app.diary is none { columns } else { columns + panels.diary_width }
    margins = (max(width - full_width, 0) / 2, max(height - full_height, 0) / 2)
    ui.column(height: :fill, padding: margins, style: panels.paper, () => {
      panels.heading(app)
      ui.row(height: :fill, () => {
        ui.with_size((across, down) => {
          view_width = if down > 0 { across } else { 0 }
          ui.canvas((edit frame) => draw_tank(edit frame, app))
        })

        if app.diary is some(who) { panels.diary_page(app.tank, who) }
      })

      if app.overlay is :trouble(map) {
        panels.map_legend(map, app.tank.today())
      } else {
        panels.roster(app.tank)
      }

      panels.status(app)
      panels.key_line(app.tank)
    })
  })

  if app.shows_help { return help_dialog(edit app) }

  if app.pace != :paused and ui.every("beat", beat) { app.beat() }
  if app.notice.message is not none and ui.after("notice {app.notice.number}", notice_time) {
    app.clear_notice()
  }

  quit_keys(edit app)
  keys.on_command(command => obey(edit app, command, view_width))
}

fn obey(edit app: App, command: Command, view_width: Size) {
  match command {
    :move_hand(step) => app.move_hand(step)
    :use_hand(move) => _ = app.use_hand(move, view_width)
    :take_back => app.take_back(view_width)
    :toggle_claims => app.toggle_claims()
    :toggle_map => app.toggle_map()
    :toggle_pace(pace) => app.toggle_pace(pace)
    :toggle_help => app.toggle_help()
    :toggle_diary => app.toggle_diary()
    :next_diary => app.next_diary()
    :open_diary(who) => app.open_diary(who)
    :close_diary => app.close_diary()
  }
}

// q asks first. Any other of the game's keys drops the question, and goes on to do its usual job.
fn quit_keys(edit app: App) {
  if ui.is_pressed(:char('q')) {
    if app.is_asking_to_quit() { ui.quit() } else { app.ask_to_quit() }
  }

  ui.intercept_keys(event => {
    if app.is_asking_to_quit() and keys.is_playing_key(event) { app.clear_notice() }
    false
  })
}

fn help_dialog(edit app: App) {
  ui.dialog("help", "Peace in the Fish Tank", width: :fixed(70), () => {
    ui.column(padding: (1, 0), style: panels.paper, () => panels.help_page())
    for key in [Key.char(' '), :enter, :escape, :char('?')] {
      if ui.is_pressed(key) { app.toggle_help() }
    }

    if ui.is_pressed(:char('q')) { ui.quit() }
  })
}

fn draw_tank(edit frame: Frame, app: App) {
  // A short screen loses the top of the water, where there's least to see.
  top = min(frame.rows - picture.height, 0)
  var scene = Picture.new()
  tank = app.tank
  scene.paint_water(tank.now)
  scene.paint_bubbles(tank.scape, tank.now)
  match app.overlay {
    :off => {}
    :claims => scene.paint_claims(tank)
    :trouble(map) => scene.paint_trouble(map, tank.scape)
  }

  for one in reverse tank.fish { scene.paint_fish(one) }
  for flake in tank.food.sinking {
    if tank.scape.cell(flake.spot()) != :rock { scene.paint_flake(flake) }
  }

  scene.paint_rocks(tank.scape)
  scene.paint_plants(tank.scape, tank.now)
  scene.dim(tank.now)
  if app.diary is some(who) { scene.paint_name(tank.of(who)) }
  scene.paint_hand(app.hand, picture.air_row - top, tank.scape.ground(app.hand))
  if app.ghost() is some(ghost) { scene.paint_ghost(ghost) }

  scene.show(edit frame, app.left_edge(frame.columns), top)
  panels.morning_report(edit frame, tank)
}
