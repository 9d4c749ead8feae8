// The trouble map, which marks the water that each cichlid would hold with what could start a chase
// there.
import ./cast { Who }
import ./grid { Column, Spot, rows }
import ./rock { Stone }
import ./scape { Scape }
import ./sight { can_see_any }
import ./tank { Tank, foray }

// The tetras school above this many rows.
const bottom_rows = 6

pub table Mark | glyph: Char {
  rival        | 'R'
  tetra        | 'T'
  loach        | 'L'
  quiet        | '·'
}

pub data Water { owner: Who, marks: List<(Spot, Mark)> }

pub fn Water.count_of(self, mark: Mark) -> Size { @marks.count(cell => cell.1 == mark) }

pub data TroubleMap {
  // The rocks and plants that the map looks ahead to.
  scape: Scape,
  // There's one for each cichlid that would have a cave.
  waters: List<Water>,
}

// The map as it would be with the stone set down at this column, unless that would be refused.
pub fn map_holding(tank: Tank, held: Stone?, x: Column) -> TroubleMap {
  stone = held else return map_of(tank)
  var tried = copy tank
  tried.set_down(stone, x) catch _ { return map_of(tank) }
  map_of(tried)
}

pub fn map_of(tank: Tank) -> TroubleMap {
  ahead = tank.outlook()
  hideouts = ahead.hideouts()
  territories = ahead.homes.map(home => (home.owner, ahead.territory_of(home)))
  waters = territories.map(((owner, spots)) => {
    rival_water = territories.filter(other => other.0 != owner).flat_map(other => other.1)
    Water {
      owner,
      marks: spots.map(spot => (spot, mark_for(spot, ahead.scape, rival_water, hideouts))),
    }
  })

  TroubleMap { scape: ahead.scape, waters }
}

fn mark_for(spot: Spot, scape: Scape, rival_water: [Spot], hideouts: [Column]) -> Mark {
  if can_see_any(scape, :bright, spot, rival_water) { return :rival }
  if spot.y < rows - bottom_rows { return :tetra }
  if hideouts.any(x => (spot.x - x).abs() <= foray) { :loach } else { :quiet }
}
