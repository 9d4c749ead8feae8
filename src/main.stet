// fishtank
//
// Shows the aquarium on the terminal until the player quits.
import cli
import io
import screen_io { ScreenIo }
import terminal
import extra/term_ui as ui
import ./app { App }
import ./food
import ./pecking
import ./tank
import ./trouble
import ./view

// Every meal comes from `nibble`, so its claims cover every flake that's eaten.
claim never uses food.Food.eat except [tank.Tank.nibble]

// In the same way, every meeting comes from `look_for_trouble`.
claim never uses pecking.Pecking.challenge except [tank.Tank.look_for_trouble]

// And every move in the tank comes from `use_hand`, which makes none that's out of view.
// `map_holding` can only read the tank, and tries the rock in a copy that it throws away.
claim never uses tank.Tank.lift except [app.App.use_hand]
claim never uses tank.Tank.set_down except [app.App.use_hand, trouble.map_holding]
claim never uses tank.Tank.turn except [app.App.use_hand]
claim never uses tank.Tank.plant_or_pull except [app.App.use_hand]
claim never uses tank.Tank.feed except [app.App.use_hand]

// Nor does `take_back` act out of view.
claim never uses tank.Tank.restore except [app.App.take_back]

// Arrange rocks and plants until the fish live in peace.
data Options is cli.Cli {
  seed: u64?,  // start the same tank each time
}

// How long the program has to finish after a signal such as SIGTERM.
const time_to_stop = 5s

// Takes over the terminal, runs the view until it ends, and then puts the terminal back.
fn run_on_screen(edit app: App) -> ui.Ending {
  // The game is played by keys alone, so the mouse is left free to select text.
  options = ui.Options { uses_mouse: false, uses_alt: false }
  (ending, received) = terminal.full_screen(time_to_stop, screen => with ScreenIo = screen.io() {
    ui.run(edit app, options, (edit draft, edit provider) => with ui.View = edit provider {
      view.show(edit draft)
    })
  })

  // If a signal stopped the program, it exits by that signal once main has returned.
  if received is some(signal) { Signals.exit_with_signal(signal) }
  ending
}

fn main() -> u8 {
  options = cli.read<Options>("fishtank") catch e { return cli.report(e) }
  var app = App.new(options.seed else Random.bytes(8).load_le64(0))
  ending = run_on_screen(edit app) catch e {
    return io.report(1, "fishtank: can't use the terminal: {e}")
  }

  match ending {
    :quit => 0
    :interrupted => 130  // as a shell reports Ctrl-C
  }
}
