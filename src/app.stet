// The state of the game, and what the player can do to it. There are no ports here.
import ./grid { Column, columns }
import ./rock { Rock, Stone }
import ./scape { Scape }

pub type App {
  pub readonly scape: Scape,
  // The column that the player's hand is above.
  pub readonly hand: Column = columns / 2,
  pub readonly held: Stone? = none,
  // Why the last action was refused. The next one clears it.
  pub readonly notice: Text = "",
}

pub fn App.new() -> App { App { scape: Scape.starting() } }

// The hand stops at the glass.
pub fn App.move_hand(edit self, step: Int) {
  @notice = ""
  @hand = (@hand + step).clamp(0, columns - 1)
}

pub fn App.lift_or_set_down(edit self) {
  @notice = ""
  if @held is some(stone) {
    @scape.set_down(stone, @hand) catch refusal { return @notice.add(refusal.message) }
    @held = none
  } else {
    @held = @scape.lift(@hand) catch refusal { return @notice.add(refusal.message) }
  }
}

// Turns the rock that's in the hand, or else the one below it.
pub fn App.turn(edit self) {
  @notice = ""
  if edit @held is some(stone) { return stone.turn() }
  @scape.turn(@hand) catch refusal { @notice = refusal.message }
}

// Where the rock in the hand would land, if it can be set down here.
pub fn App.ghost(self) -> Rock? {
  @scape.landing(try @held, @hand) catch _ { none }
}
