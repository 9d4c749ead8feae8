// What the screen shows, and what each key does.
import extra/term_ui as ui
import extra/tui { Event, Frame, Key }
import ./app { App }
import ./cast { Who }
import ./grid { columns }
import ./panels
import ./picture { Picture }

// The picture, and the lines of text above and below it.
const full_height = picture.height + 5

const beat = 100ms
const notice_time = 4s

// How many columns the hand moves with Shift.
const stride = 8

// This runs again after every key or timer, so the state changes only inside a handler.
pub fn show(edit app: App) {
  // How many columns the layout leaves for the tank. None is in view if it leaves no row.
  var view_width: Size = 0
  ui.with_size((width, height) => {
    full_width = if app.diary is none { columns } else { columns + panels.diary_width }
    margins = (max(width - full_width, 0) / 2, max(height - full_height, 0) / 2)
    ui.column(height: :fill, padding: margins, style: panels.paper, () => {
      panels.heading(app)
      ui.row(height: :fill, () => {
        ui.with_size((across, down) => {
          view_width = if down > 0 { across } else { 0 }
          ui.canvas((edit frame) => draw_tank(edit frame, app))
        })

        if app.diary is some(who) { panels.diary_page(app.tank, who) }
      })

      if app.overlay is :trouble(map) {
        panels.map_legend(map, app.tank.today())
      } else {
        panels.roster(app.tank)
      }

      panels.status(app)
      panels.key_line(app.tank)
    })
  })

  if app.shows_help { return help_dialog(edit app) }

  if app.pace != :paused and ui.every("beat", beat) { app.beat() }
  if not app.notice.is_empty() and ui.after("notice {app.notice.number}", notice_time) {
    app.clear_notice()
  }

  quit_keys(edit app)
  hand_keys(edit app, view_width)
  diary_keys(edit app)
  if ui.is_pressed(:char('o')) { app.toggle_claims() }
  if ui.is_pressed(:char('w')) { app.toggle_map() }
  if ui.is_pressed(:char('z')) { app.toggle_pace(:paused) }
  if ui.is_pressed(:char('s')) { app.toggle_pace(:fast) }
  if ui.is_pressed(:char('?')) { app.toggle_help() }
}

// q asks first. Any other of the game's keys drops the question, and goes on to do its usual job.
fn quit_keys(edit app: App) {
  if ui.is_pressed(:char('q')) {
    if app.is_asking_to_quit() { ui.quit() } else { app.ask_to_quit() }
  }

  ui.intercept_keys(event => {
    if app.is_asking_to_quit() and is_playing_key(event) { app.clear_notice() }
    false
  })
}

// Every key but q that the game uses, including those that scroll a diary.
fn is_playing_key(event: Event) -> Bool {
  match event {
    :key(:char(letter), :plain) => "hlHL tpfuowzs?d1234567890jk".char_list().has(letter)
    :key(:left | :right, :plain | :shift) => true
    :key(:enter | :tab | :escape | :up | :down | :page_up | :page_down, :plain) => true
    else => false
  }
}

fn help_dialog(edit app: App) {
  ui.dialog("help", "Peace in the Fish Tank", width: :fixed(70), () => {
    ui.column(padding: (1, 0), style: panels.paper, () => panels.help_page())
    for key in [Key.char(' '), :enter, :escape, :char('?')] {
      if ui.is_pressed(key) { app.toggle_help() }
    }

    if ui.is_pressed(:char('q')) { ui.quit() }
  })
}

fn hand_keys(edit app: App, view_width: Size) {
  if ui.is_pressed(:left) or ui.is_pressed(:char('h')) { app.move_hand(-1) }
  if ui.is_pressed(:right) or ui.is_pressed(:char('l')) { app.move_hand(1) }
  if ui.is_pressed(:left, mods: :shift) or ui.is_pressed(:char('H')) { app.move_hand(-stride) }
  if ui.is_pressed(:right, mods: :shift) or ui.is_pressed(:char('L')) { app.move_hand(stride) }
  if ui.is_pressed(:char(' ')) or ui.is_pressed(:enter) {
    app.use_hand(:lift_or_set_down, view_width)
  }

  if ui.is_pressed(:char('t')) { app.use_hand(:turn, view_width) }
  if ui.is_pressed(:char('p')) { app.use_hand(:plant_or_pull, view_width) }
  if ui.is_pressed(:char('f')) { app.use_hand(:feed, view_width) }
  if ui.is_pressed(:char('u')) { app.take_back(view_width) }
}

fn diary_keys(edit app: App) {
  if ui.is_pressed(:char('d')) { app.toggle_diary() }
  if ui.is_pressed(:tab) { app.next_diary() }
  if ui.is_pressed(:escape) { app.close_diary() }
  for at, digit in "1234567890".char_list() {
    if ui.is_pressed(:char(digit)) { app.open_diary(Who.all[at]) }
  }
}

fn draw_tank(edit frame: Frame, app: App) {
  // A short screen loses the top of the water, where there's least to see.
  top = min(frame.rows - picture.height, 0)
  var scene = Picture.new()
  tank = app.tank
  scene.paint_water(tank.now)
  scene.paint_bubbles(tank.scape, tank.now)
  match app.overlay {
    :off => {}
    :claims => scene.paint_claims(tank)
    :trouble(map) => scene.paint_trouble(map, tank.scape)
  }

  for one in reverse tank.fish { scene.paint_fish(one) }
  for flake in tank.food.sinking {
    if tank.scape.cell(flake.spot()) != :rock { scene.paint_flake(flake) }
  }

  scene.paint_rocks(tank.scape)
  scene.paint_plants(tank.scape, tank.now)
  scene.dim(tank.now)
  if app.diary is some(who) { scene.paint_name(tank.of(who)) }
  scene.paint_hand(app.hand, picture.air_row - top, tank.scape.ground(app.hand))
  if app.ghost() is some(ghost) { scene.paint_ghost(ghost) }

  scene.show(edit frame, app.left_edge(frame.columns), top)
  panels.morning_report(edit frame, tank)
}
