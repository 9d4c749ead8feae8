// The state of the game, and what the player can do to it. There are no ports here.
import ./scape { Scape }

pub type App { pub readonly scape: Scape }

pub fn App.new() -> App { App { scape: Scape.starting() } }
