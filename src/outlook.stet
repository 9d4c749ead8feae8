// What the tank would be like once the plants had grown and the caves had been taken.
part of tank

// No time passes in the tank that's returned, so no fish has moved or met another.
pub fn Tank.outlook(self) -> Tank {
  var ahead = copy self
  ahead.scape.grow_fully()
  adjust(edit ahead.fish, edit ahead.homes, ahead.scape, ahead.pecking)
  for who in cichlids { ahead.guess_home(who) }
  ahead
}

// This is only a guess, since a real cichlid makes for the free cave that's nearest.
fn Tank.guess_home(edit self, who: Who) {
  proved require who.kind == :cichlid

  if @home_of(who) is not none { return }

  cave = @free_caves().min_by(cave => (cave.left, cave.top)) else return
  @homes.push(Home { owner: who, cave })
  survey(edit @homes, @scape, @pecking)
}

// The columns in which the loaches would hide or cower, if they set off now.
pub fn Tank.hideouts(self) -> List<Column> {
  Who.all.filter(who => who.kind == :loach).map(who => @hiding_plan(who).goal.x)
}
