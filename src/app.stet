// The state of the game, and what the player can do to it. There are no ports here.
import ./cast { Who }
import ./grid { Column, Spot, columns }
import ./notice { Notice }
import ./rock { Rock, Shape, Stone }
import ./scape { Refusal, Scape, starting_count }
import ./tank { JarEmpty, Layout, Tank }
import ./territory
import ./trouble { TroubleMap, map_holding }

// How many ticks pass at each beat when the game is sped up.
const fast_ticks = 5

pub type Pace = paused | normal | fast

// What the hand can do to the tank.
pub type Move = lift_or_set_down | turn | plant_or_pull | feed

// What came of asking for a move.
pub type Outcome = made | refused | out_of_view

// What's drawn on the water. The map is kept, since the view runs several times for each key.
pub type Overlay = off | claims | trouble(TroubleMap)

// Each rock that the game began with is in the tank or in the hand, and there are no others.
spec fn has_every_rock(scape: Scape, held: Stone?) -> Bool {
  every shape: Shape {
    scape.count_of(shape) + Int(held is some(stone) and stone.shape == shape)
      == starting_count(shape)
  }
}

// All that a move with a rock or a plant can change, and that taking it back restores.
type Arrangement { layout: Layout, held: Stone? }
  claim has_every_rock(@layout.scape, @held)

pub type App {
  pub readonly tank: Tank,
  // The column that the player's hand is above.
  pub readonly hand: Column = columns / 2,
  pub readonly held: Stone? = none,
  // How things stood before the last move with a rock or a plant, until that's taken back.
  before_last_move: Arrangement? = none,
  // Why the last action was refused, that it took a move back, or the question before quitting. The
  // next action clears it, and so does time.
  pub readonly notice: Notice = Notice.new(),
  pub readonly pace: Pace = :normal,
  pub readonly overlay: Overlay = :off,
  // The game opens on the help, and the tank stands still while that's shown.
  pub readonly shows_help: Bool = true,
  // Whose diary is open.
  pub readonly diary: Who? = none,
  // A screen that's too narrow for the tank follows that fish, until the hand is moved or shown.
  is_watching_fish: Bool = false,
}
  claim has_every_rock(@tank.scape, @held)
  // Only time, `take_back` and `use_hand`, with its four moves, change the tank or what's in the
  // hand.
  claim every method except [
    beat,
    take_back,
    use_hand,
    lift_or_set_down,
    turn,
    plant_or_pull,
    feed,
  ] { identical(@tank, old @tank) and @held == old @held }
  // The last move is remembered, however long ago it was.
  claim every method except [take_back, use_hand] { @before_last_move == old @before_last_move }
  // The map is never out of date. `use_hand` sees to that after each of its moves.
  claim every method except [lift_or_set_down, turn, plant_or_pull, feed] {
    if (old self).is_map_current() { @is_map_current() }
  }

spec fn App.is_map_current(self) -> Bool {
  if @overlay is :trouble(map) {
    if @held is none {
      map == trouble.map_of(@tank)
    } else {
      map == map_holding(@tank, @held, @hand)
    }
  }
}

pub fn App.new(seed: u64) -> App { App { tank: Tank.new(Scape.starting(), seed) } }

// The hand stops at the glass.
pub fn App.move_hand(edit self, step: Int) {
  // Moving the hand brings it into view, and leaves any diary open.
  claim every width: Size {
    if width > 0 { @is_in_view(@hand, width) }
  }

  claim @diary == old @diary

  @notice.clear()
  @is_watching_fish = false
  @hand = (@hand + step).clamp(0, columns - 1)
  if @held is not none { @refresh_map() }
}

// Whether this column of the tank is drawn in a view that's this many columns wide.
spec fn App.is_in_view(self, x: Column, width: Size) -> Bool { 0 <= @left_edge(width) + x < width }

// Makes the move if the hand is in a view that's this many columns wide, and else only shows the
// hand.
pub fn App.use_hand(edit self, move: Move, width: Size) -> Outcome {
  // A hand that's out of view is shown, and nothing else happens.
  spec before = old self
  spec was_in_view = before.is_in_view(before.hand, width)
  claim if not was_in_view {
    identical(self, App {
      ..before,
      is_watching_fish: false,
      diary: if width == 0 { none } else { before.diary },
      notice: @notice,
    })
  }

  claim if width > 0 { @is_in_view(@hand, width) }

  // A hand that's in view makes the move that was asked for, at once.
  claim App.lift_or_set_down.calls.size == Int(was_in_view and move == :lift_or_set_down)
  claim App.turn.calls.size == Int(was_in_view and move == :turn)
  claim App.plant_or_pull.calls.size == Int(was_in_view and move == :plant_or_pull)
  claim App.feed.calls.size == Int(was_in_view and move == :feed)

  // The player is told whenever the move isn't made, and only then.
  claim (result == :out_of_view) == not was_in_view
  claim (result == :made) == (@notice.message is none)

  // A move takes no time.
  claim @tank.has_stood_still(before.tank.layout())

  // Only a move with a rock or a plant that wasn't refused becomes the one to take back.
  claim if result == :made and move != :feed {
    @before_last_move is some(kept)
      and kept.layout == before.tank.layout()
      and kept.held == before.held
  } else {
    @before_last_move == before.before_last_move
  }

  if not @is_hand_in_view(width) {
    @show_hand(width)
    return :out_of_view
  }

  earlier = Arrangement { layout: @tank.layout(), held: @held }
  {
    match move {
      :lift_or_set_down => @lift_or_set_down()
      :turn => @turn()
      :plant_or_pull => @plant_or_pull()
      :feed => @feed()
    }
  } catch e {
    match e {
      Refusal(refusal) => @notice.say(:refused(refusal))
      JarEmpty(_) => @notice.say(:jar_empty)
    }

    return :refused
  }

  if move != :feed { @before_last_move = earlier }
  @notice.clear()
  @refresh_map()
  :made
}

// Takes back the last move with a rock or a plant. Like that move, it needs the hand to be in view.
pub fn App.take_back(edit self, width: Size) {
  // It goes back one move only. With none to take back, or out of view, it changes nothing.
  spec before = old self
  claim if before.before_last_move is some(earlier) and before.is_in_view(before.hand, width) {
    @tank.is_restored(before.tank, earlier.layout)
      and @held == earlier.held
      and @before_last_move is none
  } else {
    identical(@tank, before.tank)
      and @held == before.held
      and @before_last_move == before.before_last_move
  }

  // If time has changed nothing since the move, it's all exactly as it was.
  claim if before.before_last_move is some(earlier)
      and before.is_in_view(before.hand, width)
      and before.tank.has_stood_still(earlier.layout) {
    @tank.scape == earlier.layout.scape
      and territory.have_same_caves(@tank.homes, earlier.layout.homes)
  }

  claim @hand == before.hand and @pace == before.pace

  earlier = @before_last_move else {
    @notice.say(:nothing_to_take_back)
    return
  }

  if not @is_hand_in_view(width) { return @show_hand(width) }

  @tank.restore(earlier.layout)
  @held = earlier.held
  @before_last_move = none
  @notice.say(:taken_back)
  @refresh_map()
}

// Nothing calls this. Its claim is that a move that's taken back before any time passes leaves the
// rocks, the plants, what's in the hand and each cichlid's water as they were.
pub fn is_undone_at_once(take app: App, move: Move, width: Size) -> ProofOnly<Bool> {
  claim result

  before = copy app
  outcome = app.use_hand(move, width)
  if move == :feed or outcome != :made { return proof_only(true) }

  app.take_back(width)
  proof tank.same_water(app.tank, before.tank)
  spec has_same_water = every who: Who, spot: Spot {
    app.tank.is_water_of(who, spot) == before.tank.is_water_of(who, spot)
  }

  proof_only(app.tank.scape == before.tank.scape and app.held == before.held and has_same_water)
}

fn App.is_hand_in_view(self, width: Size) -> Bool { 0 <= @left_edge(width) + @hand < width }

fn App.show_hand(edit self, width: Size) {
  @is_watching_fish = false
  if width == 0 { @close_diary() }
  @notice.say(:hand_shown)
}

fn App.lift_or_set_down(edit self) {
  claim if fails { identical(self, old self) }

  if @held is some(stone) {
    @tank.set_down(stone, @hand)
    @held = none
  } else {
    @held = @tank.lift(@hand)
  }
}

// Turns the rock that's in the hand, or else the one below it.
fn App.turn(edit self) {
  claim if fails { identical(self, old self) }

  if edit @held is some(stone) { return stone.turn() }
  @tank.turn(@hand)
}

// Where the rock in the hand would land, if it can be set down here.
pub fn App.ghost(self) -> Rock? {
  @tank.scape.landing(try @held, @hand) catch _ { none }
}

fn App.plant_or_pull(edit self) {
  claim if fails { identical(self, old self) }

  @tank.plant_or_pull(@hand)
}

fn App.feed(edit self) {
  claim if fails { identical(self, old self) }

  @tank.feed(@hand)
}

pub fn App.clear_notice(edit self) { @notice.clear() }

pub fn App.ask_to_quit(edit self) { @notice.say(:quit_question) }
pub fn App.is_asking_to_quit(self) -> Bool { @notice.message == :quit_question }

pub fn App.toggle_help(edit self) { @shows_help = not @shows_help }

pub fn App.toggle_claims(edit self) {
  @overlay = if @overlay is :claims { :off } else { :claims }
}

pub fn App.toggle_map(edit self) {
  @overlay = if @overlay is :trouble(_) { :off } else { :trouble(map_holding(@tank, @held, @hand)) }
}

fn App.refresh_map(edit self) {
  claim @is_map_current()

  if @overlay is :trouble(_) { @overlay = :trouble(map_holding(@tank, @held, @hand)) }
}

pub fn App.open_diary(edit self, who: Who) { (@diary, @is_watching_fish) = (who, true) }
pub fn App.close_diary(edit self) { @diary = none }

// Opens the diary of the fish that's nearest the hand, or closes the one that's open.
pub fn App.toggle_diary(edit self) {
  if @diary is not none { return @close_diary() }
  nearest = @tank.fish.min_by(one => (one.spot.x - @hand).abs()) else panic("there are fish")
  @open_diary(nearest.who)
}

pub fn App.next_diary(edit self) {
  @open_diary(Who.all[if @diary is some(who) { (Int(who) + 1) % Who.all.size } else { 0 }])
}

// The column to keep on the screen.
fn App.focus(self) -> Column {
  if @is_watching_fish and @diary is some(who) { @tank.of(who).spot.x } else { @hand }
}

// Where the tank begins in a view that's this many columns wide. It's centered in a wide one, and
// scrolls in a narrow one.
pub fn App.left_edge(self, width: Int) -> Int {
  if width >= columns {
    (width - columns) / 2
  } else {
    (width / 2 - @focus()).clamp(width - columns, 0)
  }
}

// Switches to this pace, or back to normal if it's the current one.
pub fn App.toggle_pace(edit self, pace: Pace) {
  @pace = if @pace == pace { :normal } else { pace }
}

pub fn App.beat(edit self) {
  ticks = match @pace {
    :paused => 0
    :normal => 1
    :fast => fast_ticks
  }

  for _ in 0..ticks { @tank.tick() }
  @refresh_map()
}
