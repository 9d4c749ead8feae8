// Paints the tank. A picture is built up a cell at a time, so that whatever is drawn keeps the
// color of the water behind it.
import extra/tui { Color, Frame, Style }
import ./cast { Who }
import ./daylight { Tick, bright_ticks, ticks_per_day }
import ./fish { Fish }
import ./food { Flake }
import ./grid { Spot, all_spots, columns, rows }
import ./rock { Rock }
import ./scape { Scape }
import ./tank { Tank }
import ./trouble { Mark, TroubleMap }

// The water has a row of air and a row of waves above it, and a row of sand below.
pub const air_row = -2
pub const wave_row = -1
pub const height = rows + 3

pub data Tint { red: u8, green: u8, blue: u8 }

pub fn rgb(red: u8, green: u8, blue: u8) -> Tint { Tint { red, green, blue } }

// Moves this far toward the other tint.
pub fn Tint.mix(self, other: Tint, percent: Int) -> Tint {
  require 0 <= percent <= 100

  rgb(
    u8((Int(@red) * (100 - percent) + Int(other.red) * percent) / 100),
    u8((Int(@green) * (100 - percent) + Int(other.green) * percent) / 100),
    u8((Int(@blue) * (100 - percent) + Int(other.blue) * percent) / 100),
  )
}

pub fn Tint.color(self) -> Color { :rgb(@red, @green, @blue) }

pub const backdrop = rgb(10, 13, 20)
const shallows = rgb(22, 96, 128)
const depths = rgb(8, 42, 76)
const foam = rgb(130, 200, 225)
const hand_tint = rgb(250, 236, 190)
const alarm = rgb(255, 90, 80)
const sand = rgb(150, 128, 86)

const night = rgb(8, 8, 34)
const waves = ['▂', '▂', '▃', '▃', '▄', '▄', '▄', '▃', '▃', '▂', '▂']

// How long the lights take to go down or come up.
const fade_ticks = 15

data Pixel { glyph: Char = ' ', ink: Tint = backdrop, paper: Tint = backdrop }

pub type Picture { pixels: List<Pixel> }

pub fn Picture.new() -> Picture { Picture { pixels: List.filled(columns * height, Pixel {}) } }

fn pixel_index(x: Int, y: Int) -> Size? {
  if 0 <= x < columns and air_row <= y <= rows { (y - air_row) * columns + x } else { none }
}

// Whatever falls outside the picture is left out.
pub fn Picture.draw(edit self, x: Int, y: Int, glyph: Char, ink: Tint) {
  at = pixel_index(x, y) else return
  @pixels[at] = Pixel { glyph, ink, paper: @pixels[at].paper }
}

// Tints the background of a cell.
pub fn Picture.wash(edit self, x: Int, y: Int, tint: Tint, percent: Int) {
  at = pixel_index(x, y) else return
  @pixels[at].paper = @pixels[at].paper.mix(tint, percent)
}

// Copies the picture to a frame, with its top left corner at this column and row.
pub fn Picture.show(self, edit frame: Frame, left: Int, top: Int) {
  for at, pixel in @pixels {
    style = Style { color: pixel.ink.color(), background: pixel.paper.color() }
    frame.put(left + at % columns, top + at / columns, "{pixel.glyph}", style)
  }
}

// A number from 0 to 99 that looks random, and is always the same for a cell.
pub fn grain(x: Int, y: Int) -> Int {
  (x * x * 31 + x * y * 17 + y * y * 43 + x * 7).floor_mod(101) % 100
}

pub fn Picture.paint_water(edit self, now: Tick) {
  for x in 0..columns {
    @draw(x, wave_row, waves[(x + now / 4) % waves.size], shallows.mix(foam, 12))
    for y in 0..rows {
      @wash(x, y, shallows.mix(depths, y * 100 / rows), 100)
      is_in_sunbeam = (x - y + now / 40).floor_mod(27) < 6
      if is_in_sunbeam { @wash(x, y, foam, (rows - y) / 2) }
    }

    @wash(x, rows, sand, 100)
    if grain(x, rows) < 40 {
      @draw(x, rows, ['.', '·', ':'][x % 3], sand.mix(backdrop, 40))
    }
  }
}

// Each plant lets go of a bubble now and then.
pub fn Picture.paint_bubbles(edit self, scape: Scape, now: Tick) {
  for plant in scape.plants {
    risen = (now + plant.root * 7) % 90 / 3
    y = scape.ground(plant.root) - plant.height - 1 - risen
    if y >= 0 {
      @draw(plant.root + risen / 2 % 2, y, if risen < 3 { '∘' } else { 'o' }, foam)
    }
  }
}

pub fn Picture.paint_rocks(edit self, scape: Scape) {
  for rock in scape.rocks {
    tint = match rock.stone.shape {
      :cave => rgb(158, 122, 98)
      :boulder => rgb(132, 134, 138)
      :slab => rgb(108, 120, 134)
      :pillar => rgb(144, 140, 122)
    }

    for (spot, glyph) in rock.cells() {
      @draw(spot.x, spot.y, glyph, tint.mix(backdrop, shade(spot, rock.top)))
    }
  }
}

pub fn Picture.paint_plants(edit self, scape: Scape, now: Tick) {
  for plant in scape.plants {
    for leaf in scape.leaves(plant) {
      leans_left = (leaf.y + leaf.x + (now + plant.root) / 9) % 2 == 0
      green = rgb(110, 215, 100).mix(rgb(40, 140, 70), leaf.y * 4 + grain(leaf.x, leaf.y) / 3)
      @wash(leaf.x, leaf.y, rgb(16, 84, 48), 60)
      @draw(leaf.x, leaf.y, if leans_left { '(' } else { ')' }, green)
    }
  }
}

pub table tint_of(who: Who) -> Tint {
  :brutus  => rgb(255, 110, 90)
  :queenie => rgb(255, 214, 70)
  :otto    => rgb(205, 150, 255)
  :noodle  => rgb(255, 176, 120)
  :moss    => rgb(205, 225, 150)
  else     => rgb(120, 240, 255)
}

// Each faces right.
pub table body(who: Who) -> Str {
  :brutus          => "><(((°>"
  :queenie         => "><((°>"
  :otto            => "><(°>"
  :noodle or :moss => "~≈≈≈°"
  else             => "><>"
}

table mirrored(glyph: Char) -> Char {
  '<'  => '>'
  '>'  => '<'
  '('  => ')'
  else => glyph
}

pub fn Picture.paint_fish(edit self, one: Fish) {
  glyphs = body(one.who).char_list()
  for at, glyph in glyphs {
    offset = at - glyphs.size / 2
    if one.faces_left {
      @draw(one.spot.x - offset, one.spot.y, mirrored(glyph), tint_of(one.who))
    } else {
      @draw(one.spot.x + offset, one.spot.y, glyph, tint_of(one.who))
    }
  }

  if one.activity is :sparring | :chasing { @draw(one.spot.x, one.spot.y - 1, '!', alarm) }
  if one.activity is :fleeing {
    behind = if one.faces_left { 1 } else { -1 }
    @draw(one.spot.x + behind * (glyphs.size / 2 + 2), one.spot.y, '≡', foam)
  }
}

// Puts the fish's name above it, or below if it's at the surface.
pub fn Picture.paint_name(edit self, one: Fish) {
  name = one.who.title
  left = (one.spot.x - name.size / 2).clamp(0, columns - name.size)
  y = if one.spot.y == 0 { 1 } else { one.spot.y - 1 }
  for at, letter in name.char_list() {
    @wash(left + at, y, backdrop, 70)
    @draw(left + at, y, letter, tint_of(one.who))
  }
}

// Each territory has its owner's color and, for a screen without colors, its owner's initial.
// Disputed water is crossed.
pub fn Picture.paint_claims(edit self, tank: Tank) {
  var claimants = Map<Spot, List<Who>>()
  for home in tank.homes {
    for spot in tank.territory_of(home) { claimants.get_or_insert(spot, []).push(home.owner) }
  }

  for spot, owners in claimants {
    owner = owners[(spot.x + spot.y) % owners.size]
    is_lettered = (spot.x + 2 * spot.y) % 4 == 0
    glyph = if owners.size > 1 { '×' } else if is_lettered { Char(owner.name[0]) } else { '·' }
    @wash(spot.x, spot.y, tint_of(owner), 22)
    @draw(spot.x, spot.y, glyph, tint_of(owner).mix(depths, 35))
  }
}

pub table tint_of_mark(mark: Mark) -> Tint {
  :rival => rgb(255, 115, 160)
  :tetra => rgb(235, 205, 95)
  :loach => rgb(255, 150, 70)
  :quiet => foam
}

// The marks are paler than the fish, so that those still stand out.
pub fn Picture.paint_trouble(edit self, map: TroubleMap, scape: Scape) {
  for water in map.waters {
    for (spot, mark) in water.marks {
      if mark != :quiet { @wash(spot.x, spot.y, tint_of_mark(mark), 12) }
      @draw(spot.x, spot.y, mark.glyph, tint_of_mark(mark).mix(depths, 35))
    }
  }

  for spot in all_spots() {
    is_yet_to_grow = map.scape.cell(spot) == :leaf and scape.cell(spot) == :water
    if is_yet_to_grow { @draw(spot.x, spot.y, '¦', rgb(60, 145, 105)) }
  }
}

pub fn Picture.paint_flake(edit self, flake: Flake) {
  tint = [rgb(255, 200, 90), rgb(255, 150, 90), rgb(240, 230, 140)][flake.number % 3]
  @draw(flake.spot().x, flake.spot().y, '*', tint)
}

// Darkens all that's been painted so far, if the lights are down.
pub fn Picture.dim(edit self, now: Tick) {
  time = now % ticks_per_day
  fade = min(time - bright_ticks, ticks_per_day - time).clamp(0, fade_ticks)

  // The first row is the air above the tank, which the tank's lights don't shine on.
  for edit pixel in @pixels[columns..] {
    pixel.ink = pixel.ink.mix(night, fade * 25 / fade_ticks)
    if pixel.paper != backdrop { pixel.paper = pixel.paper.mix(night, fade * 60 / fade_ticks) }
  }
}

// Shows where a rock would land.
pub fn Picture.paint_ghost(edit self, ghost: Rock) {
  for (spot, _) in ghost.cells() { @draw(spot.x, spot.y, '▒', hand_tint) }
}

// Draws the hand in the top row that's on the screen, and a plumb line down to the ground.
pub fn Picture.paint_hand(edit self, x: Int, top_row: Int, ground: Int) {
  @draw(x, top_row, '▼', hand_tint)
  for y in 0..ground { @wash(x, y, foam, 12) }
}

// A rock is mottled, and darker toward its foot.
fn shade(spot: Spot, top: Int) -> Int { (spot.y - top) * 6 + grain(spot.x, spot.y) / 8 }
