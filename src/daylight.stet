// The tank's clock and its lights. A tick is a minute for the fish. Their day runs from 8:00 to
// 23:00, and the night is skipped.

pub type Tick = Size

pub const ticks_per_day = 900
pub const bright_ticks = 600

// `sight` is how far a fish can see, in columns.
pub table Light | sight: Int {
  bright        | 40
  dim           | 16
}

pub fn light_at(tick: Tick) -> Light {
  // It's dim from 18:00 on.
  claim (result == :dim) == (8 * 60 + tick % 900 >= 18 * 60)

  if tick % ticks_per_day < bright_ticks { :bright } else { :dim }
}

// The first day is 1.
pub fn day_of(tick: Tick) -> Int { tick / ticks_per_day + 1 }

pub fn start_of_day(tick: Tick) -> Tick { tick - tick % ticks_per_day }

pub fn clock_time(tick: Tick) -> Text {
  minutes = 8 * 60 + tick % ticks_per_day
  "{(minutes / 60).zero_pad(2)}:{(minutes % 60).zero_pad(2)}"
}

test "the lights dim at 18:00, and come up for the next day" {
  expect (day_of(599), clock_time(599), light_at(599)) == (1, "17:59", :bright)
  expect (day_of(600), clock_time(600), light_at(600)) == (1, "18:00", :dim)
  expect (day_of(899), clock_time(899), light_at(899)) == (1, "22:59", :dim)
  expect (day_of(900), clock_time(900), light_at(900)) == (2, "08:00", :bright)
}
