// Names for the parts of the tank, as a diary would put them.
import ./grid { Spot, columns, rows }
import ./scape { Scape }

pub table Side | words: Str {
  far_left     | "far left"
  left         | "left"
  middle       | "middle"
  right        | "right"
  far_right    | "far right"
}

pub table Setting | words: Str {
  cave            | "in a cave"
  plants          | "among the plants"
  rocks           | "by the rocks"
  sand            | "on the sand"
  surface         | "at the surface"
  open            | "in open water"
}

pub data Place { setting: Setting, side: Side }

pub fn side_of(spot: Spot) -> Side { Side.all[spot.x * Side.all.size / columns] }

// A spot is named for what's there now, so a name that's kept stays true of its time.
pub fn place_of(scape: Scape, spot: Spot) -> Place {
  Place { setting: setting_of(scape, spot), side: side_of(spot) }
}

fn setting_of(scape: Scape, spot: Spot) -> Setting {
  if scape.cell(spot) == :leaf { return :plants }
  if scape.rocks.any(rock => rock.stone.shape == :cave and rock.is_within(0, spot)) { return :cave }
  if scape.rocks.any(rock => rock.is_within(2, spot)) { return :rocks }
  if spot.y >= rows - 2 { :sand } else if spot.y < 3 { :surface } else { :open }
}

test "a place is named for what's nearby" {
  scape = Scape.starting()
  expect [(16, 14), (53, 15), (28, 13), (50, 15), (79, 0), (40, 6)].map(((x, y)) => {
    place = place_of(scape, Spot { x, y })
    "{place.setting.words}, {place.side.words}"
  })
    == [
      "in a cave, left",
      "among the plants, right",
      "by the rocks, left",
      "on the sand, right",
      "at the surface, far right",
      "in open water, middle",
    ]
}
