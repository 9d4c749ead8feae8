// The living tank, which moves on a tick at a time.
import ./daylight { Light, Tick, light_at }
import ./grid { Column }
import ./rock { Stone }
import ./scape { Scape }

const ticks_per_leaf = 25

pub type Tank { pub readonly scape: Scape, pub readonly now: Tick = 0 }

pub fn Tank.new(take scape: Scape) -> Tank { Tank { scape } }

pub fn Tank.light(self) -> Light { light_at(@now) }

pub fn Tank.lift(edit self, x: Column) -> Stone { @scape.lift(x) }
pub fn Tank.set_down(edit self, stone: Stone, x: Column) { @scape.set_down(stone, x) }
pub fn Tank.turn(edit self, x: Column) { @scape.turn(x) }
pub fn Tank.plant_or_pull(edit self, x: Column) { @scape.plant_or_pull(x) }

pub fn Tank.tick(edit self) {
  @now += 1
  if @light() == :bright and @now % ticks_per_leaf == 0 { @scape.grow() }
}
