// One fish: where it is, what it's doing and how it swims.
import ./cast { Who }
import ./daylight { Tick }
import ./grid { Spot }
import ./place { Place, place_of }
import ./route { next_step }
import ./scape { Scape }

// The effort that it takes to cross a column. A row takes twice as much.
const stroke = 10

// Fish that are new to the tank find their caves before they start any trouble.
const first_truce_ticks = 120

pub table Activity | is_hurried: Bool {
  exploring        | false
  house_hunting    | false
  patrolling       | false
  prowling         | false
  schooling        | false
  hiding           | false
  cowering         | false
  foraging         | false
  sparring         | true
  chasing          | true
  fleeing          | true
  feeding          | true
}

// What a fish means to do in this tick.
pub data Plan { activity: Activity, goal: Spot }

// The aftermath of a challenge. If it came to a fight, the two spar until `chase_at`.
pub data Quarrel { rival: Who, has_won: Bool, chase_at: Tick }

pub data Fish {
  who: Who,
  spot: Spot,
  faces_left: Bool = false,
  activity: Activity = :exploring,
  // Where it's going when nothing else calls it, and when it will think of somewhere else.
  waypoint: Spot,
  bored_at: Tick = 0,
  quarrel: Quarrel? = none,
  // When it will next be ready to make a challenge.
  truce_until: Tick = first_truce_ticks,
  // When it will be over its last fright. Until then it won't eat, or come out of hiding.
  wary_until: Tick = 0,
  // When it can take another flake.
  swallowed_at: Tick = 0,
  // What it has saved up toward its next step.
  effort: Int = 0,
  // How many ticks it has spent in each place.
  haunts: Map<Place, Int> = Map(),
}

pub fn Fish.new(who: Who, spot: Spot) -> Fish { Fish { who, spot, waypoint: spot } }

pub fn Fish.frighten(edit self, until: Tick) { @wary_until = max(@wary_until, until) }

pub fn Fish.swim(edit self, scape: Scape, plan: Plan) {
  claim @activity == plan.activity and @wary_until == old @wary_until
  claim if scape.cell(old @spot) != :rock { scape.cell(@spot) != :rock }
  claim if scape.cell(old @spot) != :rock { scape.has_way(old @spot, @spot) }

  @activity = plan.activity
  @effort += if plan.activity.is_hurried { @who.kind.dash } else { @who.kind.cruise }
  while @effort >= stroke {
    next = next_step(scape, @spot, plan.goal) else {
      @effort = 0
      return
    }

    @effort -= if next.y == @spot.y { stroke } else { 2 * stroke }
    if next.x != @spot.x { @faces_left = next.x < @spot.x }
    @spot = next
  }
}

pub fn Fish.remember_place(edit self, scape: Scape) { @haunts.increment(place_of(scape, @spot)) }

// Each place that it has been, with its ticks there, from most to fewest.
pub fn Fish.favorite_places(self) -> List<(Place, Int)> {
  @haunts.map((place, ticks) => (place, ticks)).sorted_by(((_, ticks)) => -ticks)
}

// It's just as it was, but for its place if that's now in a rock.
pub spec fn Fish.has_only_dodged(self, was: Fish, scape: Scape) -> Bool {
  identical(self, if scape.cell(was.spot) == :rock { Fish { ..was, spot: @spot } } else { was })
}

// Rises clear of a rock that has been put where it was. There's always open water at the top.
pub fn Fish.dodge_rocks(edit self, scape: Scape) {
  claim never panics
  claim scape.cell(@spot) != :rock and @has_only_dodged(old self, scape)

  while scape.cell(@spot) == :rock { @spot.y -= 1 }
}
