// Challenges between fish, and the pecking order that comes of them.
import random
import ./cast { Who }
import ./daylight { Tick, light_at }
import ./fish { Fish }
import ./grid { Spot }
import ./scape { Scape }
import ./sight { can_see }

// How a fish's past meetings with one other fish went.
pub data Score { wins: Size, losses: Size }

// Each past meeting counts as much as two sizes, and a fish gives way once it's three behind.
pub fn backs_down(size: Int, other_size: Int, past: Score) -> Bool {
  // A much smaller fish gives way from the start.
  claim if size + 3 <= other_size and past.wins == 0 { result }

  // So does one that's no bigger, once it has lost two more meetings than it has won.
  claim if size <= other_size and past.losses >= past.wins + 2 { result }

  size - other_size + 2 * (past.wins - past.losses) <= -3
}

// Being bigger, facing a smaller fish, winning more or losing less never makes a fish more timid.
pub proof fn an_advantage_never_scares(
  small: Size,
  big: Size,
  other: Size,
  worse: Score,
  better: Score,
) {
  require small <= big and worse.wins <= better.wins and worse.losses >= better.losses

  claim if backs_down(big, other, better) { backs_down(small, other, worse) }
  claim if backs_down(other, small, better) { backs_down(other, big, worse) }
}

// Why a cichlid made a challenge.
pub type Cause = rival | tetra | loach | temper

// `challenger` is the winner or the loser, and `spot` is where the intruder was.
pub data Meeting {
  challenger: Who,
  cause: Cause,
  winner: Who,
  loser: Who,
  was_fight: Bool,
  at: Tick,
  spot: Spot,
}

pub type Pecking {
  // Oldest first.
  pub readonly meetings: List<Meeting> = [],
  // For each winner and loser, so that a fish needn't go through every meeting to decide.
  wins: Map<(Who, Who), Size> = Map(),
}
  claim every winner: Who, loser: Who {
    (@wins.get((winner, loser)) else 0)
      == @meetings.count(meeting => meeting.winner == winner and meeting.loser == loser)
  }
  // `meetings_since` relies on this order.
  claim every later, meeting in @meetings {
    every other in @meetings[..later] { other.at <= meeting.at }
  }

pub fn Pecking.new() -> Pecking { Pecking {} }

pub fn Pecking.score(self, who: Who, other: Who) -> Score {
  claim result.wins == @meetings.count(meeting => meeting.winner == who and meeting.loser == other)
  claim result.losses
    == @meetings.count(meeting => meeting.winner == other and meeting.loser == who)

  Score { wins: @wins.get((who, other)) else 0, losses: @wins.get((other, who)) else 0 }
}

pub fn Pecking.meetings_since(self, start: Tick) -> [Meeting] {
  claim result.size == @meetings.count(meeting => meeting.at >= start)

  @meetings[@meetings.partition_point(meeting => meeting.at < start)..]
}

pub fn Pecking.yields(self, who: Who, other: Who) -> Bool {
  // Two fish never both give way, and no fish gives way to a smaller one that hasn't beaten it.
  claim not (result and backs_down(other.size, who.size, @score(other, who)))
  claim if result and who.size >= other.size {
    @meetings.any(meeting => meeting.winner == other and meeting.loser == who)
  }

  claim result == backs_down(who.size, other.size, @score(who, other))

  backs_down(who.size, other.size, @score(who, other))
}

// Decides a challenge, and is the only way to add a meeting. If the intruder doesn't back down they
// fight, and each one's chance of winning goes by its size. `fish` is in the order of `Who.all`.
pub fn Pecking.challenge(
  edit self,
  challenger: Who,
  intruder: Who,
  cause: Cause,
  fish: [Fish],
  scape: Scape,
  now: Tick,
  edit rng: random.Rng,
) -> Meeting {
  proved require can_see(scape, light_at(now), fish[Int(challenger)].spot, fish[Int(intruder)].spot)
  proved require not @yields(challenger, intruder)
  proved require every meeting in @meetings { meeting.at <= now }

  claim @meetings == old @meetings + [result]
    and result.at == now
    and result.challenger == challenger
    and result.cause == cause
  claim result.was_fight == not (old self).yields(intruder, challenger)
  claim (result.winner, result.loser) == (challenger, intruder)
    or (result.was_fight and (result.winner, result.loser) == (intruder, challenger))

  // Only a fight can change who gives way to whom.
  claim if not result.was_fight {
    every who: Who, other: Who { @yields(who, other) == (old self).yields(who, other) }
  }

  was_fight = not @yields(intruder, challenger)
  is_upset = was_fight and rng.below(challenger.size + intruder.size) < intruder.size
  (winner, loser) = if is_upset { (intruder, challenger) } else { (challenger, intruder) }
  meeting = Meeting {
    challenger,
    cause,
    winner,
    loser,
    was_fight,
    at: now,
    spot: fish[Int(intruder)].spot,
  }

  @record(meeting)
  meeting
}

fn Pecking.record(edit self, meeting: Meeting) {
  proved require every other in @meetings { other.at <= meeting.at }
  claim @meetings == old @meetings + [meeting]

  @meetings.push(meeting)
  @wins.get_or_insert((meeting.winner, meeting.loser), 0) += 1
}

// Whether it gives way to some fish that isn't one of these.
spec fn Pecking.yields_beyond(self, who: Who, above: [Who]) -> Bool {
  any other: Who { not above.has(other) and @yields(who, other) }
}

// A fish comes after all that it gives way to, unless none of those that are left could. That takes
// a circle of them.
spec fn Pecking.may_follow(self, who: Who, above: [Who]) -> Bool {
  not @yields_beyond(who, above)
    or every other: Who { above.has(other) or @yields_beyond(other, above) }
}

// The fish from first to last. Each place goes to the best that gives way to none of the rest.
pub fn Pecking.order(self) -> List<Who> {
  claim every who: Who { result.count_of(who) == 1 }
  claim every at, who in result { @may_follow(who, result[..at]) }

  var order = List<Who>(), rest = @by_record()
  while not rest.is_empty() {
    invariant every who: Who { order.count_of(who) + rest.count_of(who) == 1 }
    invariant every at, who in order { @may_follow(who, order[..at]) }

    // In a circle there's no such fish, so the best record breaks it.
    next = rest.find_where(who => not rest.any(other => @yields(who, other))) else 0
    prove every who: Who { rest.has(who) == not order.has(who) }
    prove @may_follow(rest[next], order)
    order.push(rest.remove(next))
  }

  order
}

// The fewer others a fish gives way to, the better its record. Ties go to the one with fewer losing
// scores, and then to the bigger.
fn Pecking.by_record(self) -> List<Who> {
  claim every who: Who { result.count_of(who) == 1 } by {
    permutation_count_of(result, Who.all, who)
  }

  Who.all.sorted_by(who => {
    betters = Who.all.count(other => @yields(who, other))
    losing_records = Who.all.count(other => @score(who, other).wins < @score(who, other).losses)
    (betters, losing_records, -who.size)
  })
}
