// What makes a day peaceful.
part of tank

pub const most_chases = 5

// How many peaceful days in a row it takes to win.
pub const days_to_win = 3

pub data Verdict { day: Int, chases: List<Meeting>, hungry: List<Who>, restless: List<Who> }

pub fn Verdict.is_peaceful(self) -> Bool {
  @chases.size <= most_chases and @hungry.is_empty() and @restless.is_empty()
}

pub fn Verdict.chases_for(self, cause: Cause) -> Size {
  @chases.count(chase => chase.cause == cause)
}

pub proof fn causes_add_up(verdict: Verdict) {
  claim Cause.all.sum(cause => verdict.chases_for(cause)) == verdict.chases.size
}

spec fn Tank.chases_today(self) -> Int {
  @pecking.meetings.count(meeting => meeting.at / 900 == @now / 900)
}

// The rule as the player is told it, going by the records and the water alone.
spec fn Tank.earns_star(self) -> Bool {
  @chases_today() <= 5 and every who: Who {
    if who.kind == :cichlid {
      @meals_today(who) >= 3 and @has_room(who)
    } else {
      @meals_today(who) >= 2
    }
  }
}

// How today would be judged if it ended now.
pub fn Tank.today(self) -> Verdict {
  claim result.is_peaceful() == @earns_star()
  claim result.chases.size == @chases_today()
  claim every cause: Cause {
    result.chases_for(cause) == @pecking.meetings.count(
      meeting => meeting.at / 900 == @now / 900 and meeting.cause == cause
    )
  }

  claim every who: Who {
    result.hungry.has(who) == @is_hungry(who) and result.restless.has(who) == @is_restless(who)
  }

  Verdict {
    day: day_of(@now),
    chases: @pecking.meetings_since(start_of_day(@now)),
    hungry: Who.all.filter(who => @is_hungry(who)),
    restless: Who.all.filter(who => @is_restless(who)),
  }
}

fn Tank.end_day(edit self) {
  verdict = @today()
  @peaceful_days = if verdict.is_peaceful() { @peaceful_days + 1 } else { 0 }
  @yesterday = verdict
  @pinches_left = pinches_per_day
}
