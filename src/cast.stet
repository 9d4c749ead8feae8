// The ten fish that live in the tank.
import ./grid { first_deep_row }

// A speed is in tenths of a column for each tick. A fish has to eat `need` flakes a day, and will
// eat up to `appetite` if it gets the chance. It ignores any that are above `highest_row`.
pub table Kind | cruise: Int | dash: Int | need: Int | appetite: Int | swallow_ticks: Int
    | highest_row: Int {
  cichlid | 3 | 11 | 3 | 7 | 6  | 0
  tetra   | 4 | 13 | 2 | 4 | 20 | 0
  loach   | 3 | 12 | 2 | 4 | 10 | first_deep_row
}

pub table Who | title: Str | kind: Kind | size: Int {
  brutus      | "Brutus"   | :cichlid   | 8
  queenie     | "Queenie"  | :cichlid   | 7
  otto        | "Otto"     | :cichlid   | 6
  pip         | "Pip"      | :tetra     | 2
  dot         | "Dot"      | :tetra     | 2
  fizz        | "Fizz"     | :tetra     | 2
  zip         | "Zip"      | :tetra     | 1
  blip        | "Blip"     | :tetra     | 1
  noodle      | "Noodle"   | :loach     | 3
  moss        | "Moss"     | :loach     | 3
}

// From the biggest to the smallest.
pub const cichlids = [Who.brutus, :queenie, :otto]
