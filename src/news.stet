// What the game tells the player about the state of the tank.
import ./cast { Who }
import ./daylight { start_of_day }
import ./pecking { Cause }
import ./sight { can_see }
import ./tank { Tank, Verdict, days_to_win, most_chases }
import ./territory { usurper }

// How long a chase stays in the news, and how long the morning report stays up.
const news_ticks = 30
const report_ticks = 100

pub fn latest_chase(tank: Tank) -> Text? {
  meeting = try tank.pecking.meetings.last()
  if tank.now - meeting.at >= news_ticks { return none }

  (winner, loser) = (meeting.winner.title, meeting.loser.title)
  if meeting.was_fight {
    "Neither backs down! {winner} fights {loser}, and wins."
  } else {
    "{winner} spots {loser}, who backs down and flees."
  }
}

// The most pressing thing that the player could put right.
pub fn advice(tank: Tank) -> Text {
  today = tank.today()
  if today.restless.first() is some(who) {
    if tank.is_shut_out(who) {
      return "{who.title} can't get to a cave. Move or turn a rock to open the way."
    }

    home = tank.home_of(who) else return "{who.title} is looking for a cave."
    if usurper(home, tank.homes, tank.scape, tank.pecking) is some(other) {
      return "{who.title} has lost water to {other.title}. Turn or move a cave."
    }

    return "{who.title} is cramped, and picks on everyone. That cave needs more open water."
  }

  if neighbors_in_view(tank) is some((one, other)) {
    return "{one.title} and {other.title} can see each other from their caves."
  }

  if tank.scape.plants.is_empty() { return "The loaches have no plant to hide in." }

  is_dim = tank.light() == :dim
  if is_dim and today.hungry.any(who => who.kind == :loach) {
    return "The lights are down. Loaches eat near their plant, in the bottom six rows."
  }

  hungry = today.hungry.filter(who => who.kind != :loach)
  if not hungry.is_empty() { return "Still hungry: {names(hungry)}." }
  if today.hungry.is_empty() { "Everyone has eaten." } else { "The loaches come out at 18:00." }
}

fn neighbors_in_view(tank: Tank) -> (Who, Who)? {
  for at, home in tank.homes {
    for other in tank.homes[at + 1..] {
      if can_see(tank.scape, :bright, home.cave.mouth(), other.cave.mouth()) {
        return (home.owner, other.owner)
      }
    }
  }

  none
}

// The lines that sum up yesterday. There are none once the morning has passed.
pub fn morning_report(tank: Tank) -> List<Text> {
  verdict = tank.yesterday else return []
  if tank.now - start_of_day(tank.now) >= report_ticks { return [] }
  if not verdict.is_peaceful() {
    return ["Day {verdict.day} was troubled."] + troubles(verdict)
  }

  days_left = days_to_win - tank.peaceful_days
  if days_left > 0 {
    ["Day {verdict.day} was peaceful.", "{days_left} more like that, and the peace will hold."]
  } else {
    ["★ There is peace in the fish tank ★", "It has lasted {tank.peaceful_days} days. Well done!"]
  }
}

fn troubles(verdict: Verdict) -> List<Text> {
  had_too_many_chases = verdict.chases.size > most_chases
  var lines = List<Text>()
  if had_too_many_chases {
    causes = Cause.all.filter(cause => verdict.chases_for(cause) > 0)
    lines.push("There were {verdict.chases.size} chases: {chases_by_cause(verdict, causes)}.")
  }

  if not verdict.hungry.is_empty() { lines.push("{names(verdict.hungry)} went hungry.") }
  if not verdict.restless.is_empty() {
    lines.push("{names(verdict.restless)} had too little room.")
  }

  if had_too_many_chases { lines.push(tip(verdict)) }
  lines
}

pub fn chases_by_cause(verdict: Verdict, causes: [Cause]) -> Text {
  causes.map(cause => "{verdict.chases_for(cause)} {cause.name}").join(", ")
}

// What to do about the commonest cause. Of two that tie, that's the earlier.
fn tip(verdict: Verdict) -> Text {
  commonest = Cause.all.max_by(cause => verdict.chases_for(cause)) else panic("there are causes")
  culprit = Who.all.max_by(who => {
    (verdict.chases.count(chase => chase.cause == commonest and chase.challenger == who), who.size)
  }) else panic("there are fish")

  match commonest {
    :rival => "Screen {culprit.title}'s water from the other cichlids."
    :tetra => "Roof over {culprit.title}'s water, to keep it below the tetras."
    :loach => "Give the loaches cover far from {culprit.title}'s water."
    :temper => "Give {culprit.title} more room."
  }
}

fn names(fish: [Who]) -> Text {
  match fish {
    [only] => only.title
    [first, second] => "{first.title} and {second.title}"
    [first, second, third] => "{first.title}, {second.title} and {third.title}"
    else => "{fish.size} fish"
  }
}
