// The ten fish that live in the tank.

// A speed is in tenths of a column for each tick.
pub table Kind | cruise: Int | dash: Int {
  cichlid      | 3           | 11
  tetra        | 4           | 13
  loach        | 3           | 12
}

pub table Who | title: Str | kind: Kind | size: Int {
  brutus      | "Brutus"   | :cichlid   | 8
  queenie     | "Queenie"  | :cichlid   | 7
  otto        | "Otto"     | :cichlid   | 6
  pip         | "Pip"      | :tetra     | 2
  dot         | "Dot"      | :tetra     | 2
  fizz        | "Fizz"     | :tetra     | 2
  zip         | "Zip"      | :tetra     | 1
  blip        | "Blip"     | :tetra     | 1
  noodle      | "Noodle"   | :loach     | 3
  moss        | "Moss"     | :loach     | 3
}

pub const cast_size = Who.all.size
