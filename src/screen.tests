// Reads a screen for the tests. The named lines and the cells are where they are at 24 rows.
import ./cast { Who }
import ./grid { Spot, all_spots }

pub data Screen { text: Text }

pub fn Screen.contains(self, text: Str) -> Bool { @text.contains(text) }
pub fn Screen.count(self, text: Str) -> Int { @text.count(text) }
pub fn Screen.lines(self) -> List<Str> { @text.lines() }

// The trouble map's two lines, which take the roster's place.
pub fn Screen.tallies(self) -> Text { @lines()[20] }
pub fn Screen.causes(self) -> Text { @lines()[21] }

pub fn Screen.status(self) -> Text { @lines()[22] }
pub fn Screen.key_line(self) -> Text { @lines()[23] }

// What the roster has below this fish's name.
pub fn Screen.belly(self, who: Who) -> List<Char> { glyphs_of(@lines()[21])[8 * Int(who)..][..8] }

// What's drawn in each cell of the water, which is below the heading, the air and the waves.
pub fn Screen.cells(self) -> Map<Spot, Char> {
  water = @lines()[3..].map(line => glyphs_of(line))
  Map.of(all_spots(), spot => (spot, water[spot.y][spot.x]))
}

// A line comes without the spaces at its end.
fn glyphs_of(line: Str) -> List<Char> { line.pad_end(200).char_list() }

// The column of the screen that the hand is drawn in.
pub fn Screen.hand_column(self) -> Int? {
  try @lines().filter_map(line => line.char_list().find('▼')).first()
}

pub fn Screen.number_before(self, words: Str) -> Int { number_before(@text, words) }

pub fn number_before(text: Str, words: Str) -> Int {
  text.cut_text(words).0.cut_last(' ').1?.to_int() else panic("no number before {words}")
}
