// The trouble map, which marks the water that each cichlid would hold with what could start a chase
// there.
import ./cast { Who, cichlids }
import ./grid { Column, Spot, first_deep_row }
import ./rock { Stone }
import ./scape { Scape }
import ./sight { can_see, can_see_any }
import ./tank { Tank, foray }

pub table Mark | glyph: Char {
  rival        | 'R'
  tetra        | 'T'
  loach        | 'L'
  quiet        | '·'
}

pub data Water { owner: Who, marks: List<(Spot, Mark)> }

pub fn Water.count_of(self, mark: Mark) -> Size { @marks.count(cell => cell.1 == mark) }

pub data TroubleMap {
  // The rocks and plants that the map looks ahead to.
  scape: Scape,
  // There's one for each cichlid that would have a cave, and an empty one for each that would be
  // shut out of every free cave.
  waters: List<Water>,
}

// The map as it would be with the stone set down at this column, unless that would be refused.
pub fn map_holding(tank: Tank, held: Stone?, x: Column) -> TroubleMap {
  stone = held else return map_of(tank)
  var tried = copy tank
  tried.set_down(stone, x) catch _ { return map_of(tank) }
  map_of(tried)
}

// Nothing calls this. Its claim is that setting a stone down, or being refused, leaves the map as
// it was while the stone was held.
pub fn is_map_kept_on_setting_down(take tank: Tank, stone: Stone, x: Column) -> Bool {
  claim result

  shown = map_holding(tank, stone, x)
  tank.set_down(stone, x) catch _ {}
  map_holding(tank, none, x) == shown
}

spec fn TroubleMap.shows(self, who: Who, spot: Spot) -> Bool {
  any water in @waters {
    water.owner == who and any cell in water.marks { cell.0 == spot }
  }
}

spec fn sees_by_day(scape: Scape, eye: Spot, target: Spot) -> Bool {
  opaque
  can_see(scape, :bright, eye, target)
}

spec fn is_in_sight_of_rival(tank: Tank, who: Who, spot: Spot) -> Bool {
  any other: Who, there: Spot {
    other != who and tank.holds(other, there) and sees_by_day(tank.scape, spot, there)
  }
}

spec fn first_mark(spot: Spot, hideouts: [Column], is_in_sight: Bool) -> Mark {
  if is_in_sight { return :rival }
  if spot.y <= 9 { return :tetra }
  if any x in hideouts { x - 8 <= spot.x <= x + 8 } { :loach } else { :quiet }
}

pub fn map_of(tank: Tank) -> TroubleMap {
  claim every who: Who, spot: Spot { result.shows(who, spot) == tank.outlook().holds(who, spot) }
  claim if tank.has_nothing_ahead() {
    every who: Who, spot: Spot { result.shows(who, spot) == tank.holds(who, spot) }
  }

  claim every water in result.waters {
    every cell in water.marks {
      cell.1 == first_mark(
        cell.0,
        tank.outlook().hideouts(),
        is_in_sight_of_rival(tank.outlook(), water.owner, cell.0),
      )
    }
  }

  mark_tank(tank.outlook())
}

fn mark_tank(tank: Tank) -> TroubleMap {
  claim every who: Who, spot: Spot { result.shows(who, spot) == tank.holds(who, spot) }
  claim every water in result.waters {
    every cell in water.marks {
      cell.1 == first_mark(cell.0, tank.hideouts(), is_in_sight_of_rival(tank, water.owner, cell.0))
    }
  }

  (territories, hideouts) = (territories_of(tank), tank.hideouts())
  prove every who: Who, spot: Spot, other: Who, there: Spot {
    if other != who and tank.holds(other, there) and sees_by_day(tank.scape, spot, there) {
      sees_other_territory(tank.scape, territories, who, spot)
    }
  }

  prove every who: Who, spot: Spot {
    is_in_sight_of_rival(tank, who, spot)
      == sees_other_territory(tank.scape, territories, who, spot)
  }

  waters = territories.map(own => mark_water(own, territories, tank.scape, hideouts))
  TroubleMap { scape: tank.scape, waters }
}

data Territory { owner: Who, spots: List<Spot> }

fn territories_of(tank: Tank) -> List<Territory> {
  claim every who: Who, spot: Spot {
    tank.holds(who, spot) == any one in result { one.owner == who and one.spots.has(spot) }
  }

  claim every one in result {
    every spot in one.spots { tank.holds(one.owner, spot) }
  }

  housed = tank.homes.map(home => Territory { owner: home.owner, spots: tank.territory_of(home) })
  shut_out = cichlids.filter(who => tank.is_shut_out(who))
  housed + shut_out.map(owner => Territory { owner, spots: [] })
}

spec fn sees_other_territory(scape: Scape, territories: [Territory], who: Who, spot: Spot) -> Bool {
  opaque
  any other in territories {
    other.owner != who and any there in other.spots { sees_by_day(scape, spot, there) }
  }
}

fn mark_water(own: Territory, territories: [Territory], scape: Scape, hideouts: [Column]) -> Water {
  claim result.owner == own.owner
  claim every spot: Spot {
    own.spots.has(spot) == any cell in result.marks { cell.0 == spot }
  }

  claim every cell in result.marks {
    cell.1
      == first_mark(cell.0, hideouts, sees_other_territory(scape, territories, own.owner, cell.0))
  }

  marks = own.spots.map(spot => {
    is_in_sight = territories.any(
      other => other.owner != own.owner and can_see_any(scape, :bright, spot, other.spots)
    )
    (spot, mark_for(spot, hideouts, is_in_sight))
  })

  Water { owner: own.owner, marks }
}

fn mark_for(spot: Spot, hideouts: [Column], is_in_sight: Bool) -> Mark {
  if is_in_sight { return :rival }
  if spot.y < first_deep_row { return :tetra }
  if hideouts.any(x => (spot.x - x).abs() <= foray) { :loach } else { :quiet }
}
