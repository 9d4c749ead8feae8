// Who claims what. A cichlid that has a cave claims the water that can be seen from its mouth,
// within a radius that goes by its size.
import ./cast { Who }
import ./grid { Spot, all_spots }
import ./pecking { Pecking }
import ./rock { Rock }
import ./scape { Scape }
import ./sight { is_clear }

// A cichlid with fewer cells than this is cramped.
pub const room_needed = 40

// `room` is how many cells the owner held at the last survey.
pub data Home { owner: Who, cave: Rock, room: Size = 0 }

// In columns.
fn radius(owner: Who) -> Int { 3 * owner.size }

fn Home.overlooks(self, scape: Scape, spot: Spot) -> Bool {
  @cave.mouth().is_within(radius(@owner), spot) and is_clear(scape, @cave.mouth(), spot)
}

// An owner can see the spot from its cave, within three columns for each point of its size.
spec fn Home.commands(self, scape: Scape, spot: Spot) -> Bool {
  @cave.lookout().distance_squared(spot) <= 9 * @owner.size * @owner.size
    and is_clear(scape, @cave.lookout(), spot)
}

pub spec fn is_held(home: Home, spot: Spot, homes: [Home], scape: Scape, pecking: Pecking) -> Bool {
  home.commands(scape, spot) and every rival in homes {
    not (pecking.yields(home.owner, rival.owner) and rival.commands(scape, spot))
  }
}

spec fn are_caves(homes: [Home]) -> Bool {
  every home in homes { home.cave.stone.shape == :cave }
}

// How many of the tank's cells the owner holds.
pub spec fn room_of(home: Home, homes: [Home], scape: Scape, pecking: Pecking) -> Int {
  opaque
  all_spots().count(spot => is_held(home, spot, homes, scape, pecking))
}

pub spec fn is_surveyed(homes: [Home], scape: Scape, pecking: Pecking) -> Bool {
  every home in homes { home.room == room_of(home, homes, scape, pecking) }
}

// Room goes by the caves and by who gives way to whom, and not by the rest of the records.
pub proof fn same_rooms(
  homes: [Home],
  others: [Home],
  scape: Scape,
  before: Pecking,
  after: Pecking,
) {
  require have_same_caves(homes, others)
  require every who: Who, other: Who { before.yields(who, other) == after.yields(who, other) }

  claim every at, home in homes {
    room_of(home, homes, scape, before) == room_of(others[at], others, scape, after)
  } by {
    count_same(
      all_spots(),
      spot => is_held(home, spot, homes, scape, before),
      spot => is_held(others[at], spot, others, scape, after),
    )
  }
}

// Where two claims overlap, both stand until one of the fish has learned to give way to the other.
pub fn holds(home: Home, spot: Spot, homes: [Home], scape: Scape, pecking: Pecking) -> Bool {
  proved require homes.has(home) and are_caves(homes)
  claim result == is_held(home, spot, homes, scape, pecking)

  home.overlooks(scape, spot)
    and not homes.any(
      rival => pecking.yields(home.owner, rival.owner) and rival.overlooks(scape, spot)
    )
}

// All of the cells that a home's owner holds.
pub fn extent(home: Home, homes: [Home], scape: Scape, pecking: Pecking) -> List<Spot> {
  proved require homes.has(home) and are_caves(homes)
  claim every spot: Spot {
    result.has(spot) == is_held(home, spot, homes, scape, pecking)
  }

  claim result.size == room_of(home, homes, scape, pecking)

  spots = all_spots()
  held = spots.filter(spot => holds(home, spot, homes, scape, pecking))
  prove every spot in spots { held.has(spot) == is_held(home, spot, homes, scape, pecking) }
  held
}

// If the owner would have room by giving way to nobody, returns the fish that it gives way to whose
// claim covers most of that water, or the bigger of two that tie.
pub fn usurper(home: Home, homes: [Home], scape: Scape, pecking: Pecking) -> Who? {
  water = all_spots().filter(spot => home.overlooks(scape, spot))
  if water.size < room_needed { return none }

  betters = homes.filter(rival => pecking.yields(home.owner, rival.owner))
  betters.max_by(
    rival => (water.count(spot => rival.overlooks(scape, spot)), rival.owner.size)
  )?.owner
}

// Each home is a cichlid's, and no two have the same owner or the same place.
spec fn are_distinct(homes: [Home]) -> Bool {
  every later, home in homes {
    home.owner.kind == :cichlid and every other in homes[..later] {
      home.owner != other.owner and not home.cave.is_at_place_of(other.cave)
    }
  }
}

// Each home is a cave of its own, as that stands now.
pub spec fn are_caves_in(homes: [Home], rocks: [Rock]) -> Bool {
  are_distinct(homes)
    and every home in homes { rocks.has(home.cave) and home.cave.stone.shape == :cave }
}

// No other kind of rock has taken a cave's place.
pub spec fn can_follow(homes: [Home], rocks: [Rock]) -> Bool {
  are_distinct(homes) and every home in homes {
    every rock in rocks {
      if rock.is_at_place_of(home.cave) { rock.stone.shape == :cave }
    }
  }
}

// Every fish that has a cave had the same one earlier.
pub spec fn has_no_newcomer(homes: [Home], earlier: [Home]) -> Bool {
  every home in homes {
    any was in earlier {
      home.owner == was.owner and home.cave.is_at_place_of(was.cave)
    }
  }
}

// A fish keeps a cave that's turned, and loses one that's lifted.
pub fn follow_caves(homes: [Home], rocks: [Rock]) -> List<Home> {
  proved require can_follow(homes, rocks)
  claim are_caves_in(result, rocks) and has_no_newcomer(result, homes)

  homes.filter_map(home => {
    Home { ..home, cave: try rocks.first_where(rock => rock.is_at_place_of(home.cave)) }
  })
}

pub fn free_caves(homes: [Home], rocks: [Rock]) -> List<Rock> {
  rocks.filter(rock => rock.stone.shape == :cave and not homes.any(home => home.cave == rock))
}

// Each fish that had a cave earlier has that one, unless it has since taken another or another fish
// has taken that one.
pub spec fn gives_back(homes: [Home], latest: [Home], earlier: [Home]) -> Bool {
  every was in earlier {
    (any home in homes { home.owner == was.owner and home.cave == was.cave })
      or any home in latest {
        is_same_cave = home.cave.is_at_place_of(was.cave)
        if home.owner == was.owner { not is_same_cave } else { is_same_cave }
      }
  }
}

// The homes once the rocks are back as they stood in the time of the earlier ones. A fish keeps a
// cave that it has taken since, and otherwise has the one that it had, unless that's taken.
pub fn restore(homes: [Home], earlier: [Home], scape: Scape) -> List<Home> {
  proved require are_distinct(homes) and are_caves_in(earlier, scape.rocks)
  claim are_caves_in(result, scape.rocks) and gives_back(result, homes, earlier)
  claim if has_no_newcomer(homes, earlier) { result == earlier }

  caves = scape.rocks.filter(rock => rock.stone.shape == :cave)
  newcomers = follow_caves(homes, caves)
    .filter(home => not earlier.any(was => was.owner == home.owner and was.cave == home.cave))
  returning = earlier.filter(
    was => not newcomers.any(home => home.owner == was.owner or home.cave == was.cave)
  )
  returning + newcomers
}

// Call this after any change to the scape, the homes or the pecking order.
pub fn survey(edit homes: [Home], scape: Scape, pecking: Pecking) {
  proved require are_caves(homes)
  claim have_same_caves(homes, old homes) and is_surveyed(homes, scape, pecking)

  rooms = homes.map(home => extent(home, homes, scape, pecking).size)
  for at, room in rooms { homes[at].room = room }
  proof same_rooms(homes, old homes, scape, pecking, pecking)
}

pub spec fn have_same_caves(homes: [Home], others: [Home]) -> Bool {
  homes.size == others.size and every at, home in homes {
    home.owner == others[at].owner and home.cave == others[at].cave
  }
}
