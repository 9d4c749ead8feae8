// The keys that the game is played with, each listed once. view.stet has q, and the help's keys.
import extra/term_ui as ui
import extra/tui { Event, Key, Mods }
import ./app { Move, Pace }
import ./cast { Who }

// How many columns the hand moves with Shift.
const stride = 8

pub type Command =
  | move_hand(Int)
  | use_hand(Move)
  | take_back
  | toggle_claims
  | toggle_map
  | toggle_pace(Pace)
  | toggle_help
  | toggle_diary
  | next_diary
  | open_diary(Who)
  | close_diary

data Binding { key: Key, mods: Mods, command: Command }

fn bind(key: Key, command: Command, mods: Mods = :plain) -> Binding {
  Binding { key, mods, command }
}

const bindings: List<Binding> = [
  bind(:left, :move_hand(-1)),
  bind(:char('h'), :move_hand(-1)),
  bind(:right, :move_hand(1)),
  bind(:char('l'), :move_hand(1)),
  bind(:left, :move_hand(-stride), mods: :shift),
  bind(:char('H'), :move_hand(-stride)),
  bind(:right, :move_hand(stride), mods: :shift),
  bind(:char('L'), :move_hand(stride)),
  bind(:char(' '), :use_hand(:lift_or_set_down)),
  bind(:enter, :use_hand(:lift_or_set_down)),
  bind(:char('t'), :use_hand(:turn)),
  bind(:char('p'), :use_hand(:plant_or_pull)),
  bind(:char('f'), :use_hand(:feed)),
  bind(:char('u'), :take_back),
  bind(:char('o'), :toggle_claims),
  bind(:char('w'), :toggle_map),
  bind(:char('z'), :toggle_pace(:paused)),
  bind(:char('s'), :toggle_pace(:fast)),
  bind(:char('?'), :toggle_help),
  bind(:char('d'), :toggle_diary),
  bind(:tab, :next_diary),
  bind(:escape, :close_diary),
] + Who.all.map(who => bind(:char(Char("1234567890"[Int(who)])), :open_diary(who)))

// Each scrolls an open diary down by so many rows.
const scroll_keys = [(Key.up, -1), (:char('k'), -1), (:down, 1), (:char('j'), 1)]

// The diary's `ui.scroll_list` handles these itself.
const page_keys = [Key.page_up, :page_down]

pub fn on_command(obey: fn(Command)) {
  for binding in bindings {
    if ui.is_pressed(binding.key, binding.mods) { obey(binding.command) }
  }
}

pub fn on_scroll(scroll: fn(Int)) {
  for (key, rows) in scroll_keys {
    if ui.is_pressed(key) { scroll(rows) }
  }
}

// Whether it's any of the keys above, even one that scrolls while no diary is open.
pub fn is_playing_key(event: Event) -> Bool {
  :key(key, mods) = event else return false
  scrolls = scroll_keys.any(((other, _)) => other == key) or page_keys.has(key)
  (scrolls and mods == :plain)
    or bindings.any(binding => (binding.key, binding.mods) == (key, mods))
}
