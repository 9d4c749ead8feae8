// A fish's diary. It's read from the account of flakes and the list of meetings, and isn't stored,
// so it can't drift away from either.
import ./cast { Who }
import ./daylight { Tick, day_of }
import ./food { Food, Meal }
import ./grid { Spot }
import ./pecking { Meeting, Pecking }
import ./place { Side, side_of }

// The longest that one entry's meal can last.
const sitting_ticks = 45

pub type Event = ate(Size) | retreated(from: Who, was_fight: Bool) | chased(Who, was_fight: Bool)

pub data Entry { at: Tick, spot: Spot, event: Event }

pub fn Entry.flakes(self) -> Size {
  if @event is :ate(flakes) { flakes } else { 0 }
}

pub fn Entry.is_retreat(self) -> Bool { @event is :retreated(_, _) }

// In each minute, all the bites come before any challenge.
spec fn Entry.is_before(self, other: Entry) -> Bool {
  @at < other.at or (@at == other.at and @event is :ate(_) and other.event is not :ate(_))
}

spec fn flakes_written(diary: [Entry], day: Int, side: Side) -> Int {
  diary.sum(entry => if entry.at / 900 == day and side_of(entry.spot) == side {
    entry.flakes()
  } else {
    0
  })
}

spec fn flakes_eaten(who: Who, meals: [Meal], day: Int, side: Side) -> Int {
  meals.count(meal => meal.eater == who and meal.at / 900 == day and side_of(meal.spot) == side)
}

// The entries, newest first.
pub fn entries(who: Who, food: Food, pecking: Pecking) -> List<Entry> {
  claim result.sum(entry => entry.flakes()) == food.meals.count(meal => meal.eater == who)
  claim result.count(entry => entry.is_retreat())
    == pecking.meetings.count(meeting => meeting.loser == who)

  // Each flake is put down to the day and the part of the tank in which it was eaten.
  claim every day: Int, side: Side {
    flakes_written(result, day, side) == flakes_eaten(who, food.meals, day, side)
  }

  claim every older, entry in result {
    every newer in result[..older] { not newer.is_before(entry) }
  }

  var all = meal_entries(who, food.meals) + meeting_entries(who, pecking.meetings)
  all.sort_by(entry => (-entry.at, entry.event is :ate(_)))
  all
}

// The flakes in all of the diaries add up to those that were dropped and are no longer in the water
// or on the bottom. Each diary's share is the count that `entries` claims.
pub proof fn diaries_agree(food: Food) {
  claim Who.all.sum(who => food.meals.count(meal => meal.eater == who))
    == food.dropped - food.sinking.size - food.sunk.size
}

fn meal_entries(who: Who, meals: [Meal]) -> List<Entry> {
  claim result.sum(entry => entry.flakes()) == meals.count(meal => meal.eater == who)
  claim result.count(entry => entry.is_retreat()) == 0
  claim every day: Int, side: Side {
    flakes_written(result, day, side) == flakes_eaten(who, meals, day, side)
  }

  var sittings = List<Entry>()
  for meal in meals {
    if meal.eater != who { continue }

    if sittings.last() is some(last)
        and last.event is :ate(flakes)
        and is_same_sitting(last, meal) {
      sittings[sittings.size - 1].event = :ate(flakes + 1)
    } else {
      sittings.push(Entry { at: meal.at, spot: meal.spot, event: :ate(1) })
    }
  }

  sittings
}

// An entry shows one day and one part of the tank, so those have to be true of all its flakes.
fn is_same_sitting(entry: Entry, meal: Meal) -> Bool {
  meal.at - entry.at < sitting_ticks
    and day_of(meal.at) == day_of(entry.at)
    and side_of(meal.spot) == side_of(entry.spot)
}

fn meeting_entries(who: Who, meetings: [Meeting]) -> List<Entry> {
  claim result.sum(entry => entry.flakes()) == 0
  claim every day: Int, side: Side { flakes_written(result, day, side) == 0 }
  claim result.count(entry => entry.is_retreat()) == meetings.count(meeting => meeting.loser == who)

  var quarrels = List<Entry>()
  for meeting in meetings {
    Meeting { winner, loser, was_fight, at, spot, .. } = meeting
    if loser == who {
      quarrels.push(Entry { at, spot, event: :retreated(winner, was_fight) })
    } else if winner == who {
      quarrels.push(Entry { at, spot, event: :chased(loser, was_fight) })
    }
  }

  quarrels
}
