// What makes a day peaceful.
part of tank

pub const most_chases = 5

// How many peaceful days in a row it takes to win.
pub const days_to_win = 3

pub data Verdict { day: Int, chases: Size, hungry: List<Who>, restless: List<Who> }

pub fn Verdict.is_peaceful(self) -> Bool {
  @chases <= most_chases and @hungry.is_empty() and @restless.is_empty()
}

// How today would be judged if it ended now.
pub fn Tank.today(self) -> Verdict {
  meetings = @pecking.meetings
  Verdict {
    day: day_of(@now),
    chases: meetings.size - meetings.partition_point(meeting => meeting.at < start_of_day(@now)),
    hungry: Who.all.filter(who => @is_hungry(who)),
    restless: Who.all.filter(who => @is_restless(who)),
  }
}

fn Tank.end_day(edit self) {
  verdict = @today()
  @peaceful_days = if verdict.is_peaceful() { @peaceful_days + 1 } else { 0 }
  @yesterday = verdict
  @pinches_left = pinches_per_day
}
