// Who claims what. A cichlid that has a cave claims the water that can be seen from its mouth, as
// far as its reach.
import ./cast { Who }
import ./grid { Spot, columns, rows }
import ./pecking { Pecking }
import ./rock { Rock }
import ./scape { Scape }
import ./sight { is_clear }

// A cichlid with fewer cells than this is cramped.
pub const room_needed = 40

// `room` is how many cells the owner held at the last survey.
pub data Home { owner: Who, cave: Rock, room: Size = 0 }

// In columns.
fn reach(owner: Who) -> Int { 3 * owner.size }

fn Home.overlooks(self, scape: Scape, spot: Spot) -> Bool {
  @cave.mouth().is_within(reach(@owner), spot) and is_clear(scape, @cave.mouth(), spot)
}

// Where two claims overlap, both stand until one of the fish has learned to give way to the other.
pub fn holds(home: Home, spot: Spot, homes: [Home], scape: Scape, pecking: Pecking) -> Bool {
  claim if result { is_clear(scape, home.cave.mouth(), spot) }

  // Nobody keeps water that's also held by a fish that it gives way to.
  claim if result {
    every rival in homes {
      not (pecking.yields(home.owner, rival.owner) and rival.overlooks(scape, spot))
    }
  }

  home.overlooks(scape, spot)
    and not homes.any(
      rival => pecking.yields(home.owner, rival.owner) and rival.overlooks(scape, spot)
    )
}

// All of the cells that a home's owner holds.
pub fn extent(home: Home, homes: [Home], scape: Scape, pecking: Pecking) -> List<Spot> {
  claim every spot in result { is_clear(scape, home.cave.mouth(), spot) }

  List
    .filled_by(columns * rows, index => Spot { x: index % columns, y: index / columns })
    .filter(spot => holds(home, spot, homes, scape, pecking))
}

// Call this after any change to the scape, the homes or the pecking order. A fish keeps a cave
// that's turned, and loses one that's lifted.
pub fn survey(edit homes: List<Home>, scape: Scape, pecking: Pecking) {
  homes = homes.filter_map(home => {
    Home { ..home, cave: try scape.rocks.first_where(rock => rock.is_at_place_of(home.cave)) }
  })

  for at in 0..homes.size {
    homes[at].room = extent(homes[at], homes, scape, pecking).size
  }
}
