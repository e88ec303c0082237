// The rules. A Game can only be changed by `roll`, so both players are held to them.
import ./children { Child }
import ./yard { Direction, Side, Square, square_count }

pub const snow_per_pusher = 5
pub const usual_bell = 20

// You roll first, so the ball starts one step nearer to the rival's window.
pub const start = Square { column: 3, row: 2 }

pub const min_drift_depth = 6
pub const max_depth = 9

const starting_weight = 1

pub type Depth = Int where 0 <= it <= max_depth
type Snowfall = Int where 0 <= it <= starting_weight + square_count * max_depth
type RollCount = Int where 0 <= it <= usual_bell

// The bell rings after this many rolls in all. It's even, so both players get the same number.
pub type Bell = Int where 10 <= it <= usual_bell and it % 2 == 0, "choose 10, 12, 14, 16, 18 or 20"

pub const all_bells: List<Bell> = [10, 12, 14, 16, 18, 20]

// What lies on one square.
pub data Patch { snow: Depth = 0, child: Child? = none }
pub type Ground = [Patch; square_count]
pub type Cover = bare | snow | drift

pub fn Patch.cover(self) -> Cover {
  if @snow == 0 { :bare } else if @snow >= min_drift_depth { :drift } else { :snow }
}

pub type Ending = too_heavy | bell
pub type Refusal = game_over | wall | pushers_in_the_way

pub type Game {
  pub readonly ground: Ground,
  pub readonly snowfall: Snowfall,
  pub readonly bell: Bell,
  pub readonly ball: Square = start,
  pub readonly weight: Int = starting_weight,
  pub readonly came_from: Square? = none,
  pub readonly friends: List<Child> = [],  // in the order that they joined
  pub readonly roll_count: RollCount = 0,  // yours and the rival's
}
  // No snow is made or lost.
  claim @ground.sum(patch => patch.snow) + @weight == @snowfall
  claim @weight >= starting_weight
  claim @friends.size <= @roll_count

  // No roll follows the bell.
  claim @roll_count <= @bell

pub fn Game.new(ground: Ground, bell: Bell = usual_bell) -> Game {
  claim result.ground == ground and result.bell == bell
  claim result.roll_count == 0 and result.ending() is none
  claim result.friends.is_empty() and result.came_from is none

  // You go first, with a ball that weighs 1 and is a step nearer to the rival's window.
  claim result.turn() == :you and result.weight == 1 and result.ball.lead(:rival) == 1

  Game { ground, snowfall: ground.sum(patch => patch.snow) + starting_weight, bell }
}

pub fn Game.patch(self, square: Square) -> Patch { @ground[square.index()] }

pub fn Game.snow_on_ground(self) -> Int {
  claim result + @weight == @snowfall

  @ground.sum(patch => patch.snow)
}

// You and the rival both push, whoever is steering.
pub fn Game.pushers(self) -> Int { 2 + @friends.size }

pub fn Game.pushers_needed(self) -> Int {
  // That many can move the ball, and one fewer can't.
  claim (result - 1) * snow_per_pusher < @weight <= result * snow_per_pusher

  @weight.ceil_div(snow_per_pusher)
}

pub fn Game.rolls_left(self) -> Int { @bell - @roll_count }

pub fn Game.turn(self) -> Side {
  if @roll_count % 2 == 0 { :you } else { :rival }
}

// Returns none while the game goes on.
pub fn Game.ending(self) -> Ending? {
  claim (result == :too_heavy) == (@weight > @pushers() * snow_per_pusher)
  claim (result is none) == (@pushers() >= @pushers_needed() and @roll_count < @bell)

  if @pushers() < @pushers_needed() { return :too_heavy }
  if @roll_count == @bell { return :bell }
  none
}

pub fn Game.winner(self) -> Side? {
  claim (result is none) == (@ending() is none)
  claim if result is some(side) {
    @ball.steps_to(side.window()) < @ball.steps_to(side.other().window())
  }

  if @ending() is none { none } else { @ball.nearer_window() }
}

// Rolls the ball one square, for whoever's turn it is.
pub fn Game.roll(edit self, direction: Direction) {
  claim never panics
  claim succeeds
    == (old @pushers() >= old @pushers_needed()
      and old @roll_count < old @bell
      and old @ball.neighbor(direction) is not none
      and old @ball.neighbor(direction) != old @came_from)
  claim if fails { identical(self, old self) }
  claim @snowfall == old @snowfall and @bell == old @bell

  // The ball goes one square, and the turn passes.
  claim if succeeds {
    @ball == old @ball.neighbor(direction)
      and @came_from == old @ball
      and @roll_count == old @roll_count + 1
      and @turn() != old @turn()
  }

  // It gathers all that was on that square, and touches no other.
  claim if succeeds { @weight == old @weight + (old self).patch(@ball).snow }
  claim if succeeds {
    @friends
      == if (old self).patch(@ball).child is some(child) {
        old @friends + [child]
      } else {
        old @friends
      }
  }

  claim if succeeds {
    every index in 0..square_count {
      @ground[index] == if index == @ball.index() { Patch {} } else { (old @ground)[index] }
    }
  }

  if @ending() is not none { fail Refusal.game_over }
  next = @ball.neighbor(direction) else fail Refusal.wall
  if next == @came_from { fail Refusal.pushers_in_the_way }

  gathered = replace(edit @ground[next.index()], Patch {})
  @weight += gathered.snow
  if gathered.child is some(child) { @friends.push(child) }
  @came_from = @ball
  @ball = next
  @roll_count += 1
}

// The game as it would be after this roll, or none if the roll would be refused.
pub fn Game.after(self, direction: Direction) -> Game? {
  claim never panics
  claim if result is some(next) {
    next.ball == @ball.neighbor(direction)
      and next.roll_count == @roll_count + 1
      and next.bell == @bell
  }

  var next = self
  next.roll(direction) catch _ { return none }
  next
}

pub spec fn differ_only_in_bell(one: Game, other: Game) -> Bool {
  Game { ..one, bell: other.bell } == other
}

// The ball can't be trapped in a corner: only its weight or the bell stops it.
pub proof fn enough_pushers_can_always_roll(game: Game) {
  claim (game.ending() is none) == Direction.all.any(direction => game.after(direction) is not none)
}

// No roll is possible once the ball is too heavy, and none makes it lighter or loses a pusher.
pub proof fn only_rolls_if_light_enough(game: Game, direction: Direction) {
  claim if game.after(direction) is some(next) {
    game.weight <= game.pushers() * snow_per_pusher
      and next.weight >= game.weight
      and next.pushers() >= game.pushers()
  }
}

// The game once these rolls have been tried in this yard, with any refused ones passed over.
pub spec fn played(ground: Ground, bell: Bell, directions: [Direction]) -> Game {
  claim result.snowfall == ground.sum(patch => patch.snow) + 1 and result.bell == bell

  last = directions.last() else return Game.new(ground, bell)
  before = played(ground, bell, directions[..directions.size - 1])
  before.after(last) else before
}

pub spec fn times_in(ground: Ground, child: Child) -> Int {
  ground.count(patch => patch.child == child)
}

spec fn children_in(ground: Ground) -> Int { ground.count(patch => patch.child is not none) }

// Each child who was in the yard is either still waiting or pushing, and never both.
pub proof fn nobody_joins_twice_or_goes_missing(
  ground: Ground,
  bell: Bell,
  directions: [Direction],
  child: Child,
) {
  spec game = played(ground, bell, directions)
  claim times_in(game.ground, child) + game.friends.count_of(child) == times_in(ground, child)
}

// The pushers are you, the rival and each child who has left a square.
pub proof fn pushers_are_counted(ground: Ground, bell: Bell, directions: [Direction]) {
  spec game = played(ground, bell, directions)
  claim game.pushers() == 2 + children_in(ground) - children_in(game.ground)
}

// The whole rule in the README's numbers, worked out from what's gone from the yard, so that it
// relies on none of the game's own counts of snow or pushers.
pub proof fn moves_exactly_with_enough_pushers(
  ground: Ground,
  bell: Bell,
  directions: [Direction],
) {
  spec game = played(ground, bell, directions)
  spec pushers = 2 + children_in(ground) - children_in(game.ground)
  spec weight = 1 + ground.sum(patch => patch.snow) - game.ground.sum(patch => patch.snow)
  claim game.weight == weight
  claim Direction.all.any(direction => game.after(direction) is not none)
    == (weight <= 5 * pushers and game.roll_count < bell)

  pushers_are_counted(ground, bell, directions)
  enough_pushers_can_always_roll(game)  // Walls never stop it, so only the numbers matter.
}
