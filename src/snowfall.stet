// Turns a yard number into a yard that's worth playing.
import random
import ./children { Child }
import ./game { Bell, Depth, Game, Ground, Patch, all_bells, start, times_in, usual_bell }
import ./rival
import ./yard { Direction, all_squares, square_count }

pub const min_drift_depth = 6

const child_count = 8
const drift_count = 5
const ordinary_depths: [Depth; 8] = [1, 1, 1, 2, 2, 2, 2, 3]

// A win that can be forced within this many rolls would be over too soon.
const too_quick = 8

// Most scatterings are thrown away, but one is found within milliseconds.
pub fn new_game(yard_number: Int) -> Game {
  claim result == Game.new(result.ground)
  claim every child: Child { times_in(result.ground, child) <= 1 }

  // You can win whatever the rival does, but neither side can force an early win.
  claim rival.can_win(result, :you, 20)
  claim not rival.can_win(result, :you, 8)
  claim every direction: Direction {
    if result.after(direction) is some(next) { not rival.can_win(next, :rival, 3) }
  }

  var rng = random.new(yard_number)
  loop {
    game = Game.new(scatter(edit rng))
    if is_worth_playing(game) { return game }
  }
}

// The same yard with this bell, or none if that would leave you no sure win. A longer game isn't
// always the easier one, so each bell has to be tried for itself.
pub fn new_game_with_bell(yard_number: Int, bell: Bell) -> Game? {
  // The map doesn't depend on the bell, and the usual bell changes nothing at all.
  spec rung = Game.new(new_game(yard_number).ground, bell)
  claim result == if rival.can_win(rung, :you, bell) { rung } else { none }
  claim if bell == 20 { result == new_game(yard_number) }

  // Neither side can force an early win with this bell either.
  claim not rival.can_win(rung, :you, 8)
  claim every direction: Direction {
    if rung.after(direction) is some(next) { not rival.can_win(next, :rival, 3) }
  }

  usual = new_game(yard_number)
  if bell == usual_bell { return usual }

  game = Game.new(usual.ground, bell)
  proof rival.a_far_bell_changes_nothing(game, usual, :you, 8)
  prove every direction: Direction {
    if game.after(direction) is some(next) { not rival.can_win(next, :rival, 3) }
  } by {
    if game.after(direction) is some(next) and usual.after(direction) is some(twin) {
      rival.a_far_bell_changes_nothing(next, twin, :rival, 3)
    }
  }

  if rival.can_force_win(game, bell) { game } else { none }
}

// The bells that this yard can be played with, lowest first. Finding the map is the slow part, so
// that's done once for them all.
pub fn playable_bells(yard_number: Int) -> List<Bell> {
  // Every bell that's named starts the yard, and none that starts it is left out.
  claim every bell: Bell {
    result.has(bell) == (new_game_with_bell(yard_number, bell) is not none)
  }

  claim every at in 1..result.size { result[at - 1] < result[at] }

  // So there's always one to try.
  claim result.has(20)

  ground = new_game(yard_number).ground
  all_bells.filter(bell => rival.can_force_win(Game.new(ground, bell), bell))
}

fn scatter(edit rng: random.Rng) -> Ground {
  // No child is in two places.
  claim every child: Child { times_in(result, child) <= 1 }

  var squares = all_squares().filter(square => square != start)
  rng.shuffle(edit squares)
  children = rng.sample(Child.all, child_count)

  var ground: Ground = [Patch {}; square_count]
  for place, square in squares {
    invariant every child: Child {
      times_in(ground, child) <= children.first_items(place).count_of(child)
    }

    is_drift = place >= squares.size - drift_count
    snow = if is_drift {
      min_drift_depth + rng.below(4)
    } else {
      ordinary_depths[rng.below(ordinary_depths.size)]
    }

    ground[square.index()] = Patch { snow, child: children.get(place) }
  }

  ground
}

// You can win against any rival, but not at once. This decides which yard a number gives, so any
// change takes away yards that players remember.
fn is_worth_playing(game: Game) -> Bool {
  not has_opening_trap(game)
    and not rival.can_force_win(game, too_quick)
    and not wins_by_first_choices(game)
    and rival.can_force_win(game, usual_bell)
}

// Whether some first roll would let the rival win in two rolls of its own, before you'd had a game.
fn has_opening_trap(game: Game) -> Bool {
  Direction.all.any(
    direction => game.after(direction) is some(next) and rival.can_force_win(next, 3)
  )
}

// Whether you'd beat the rival by always making the roll that looks best right now, and taking the
// first of north, east, south and west in a tie. That's only one of the ways to play without
// thinking.
fn wins_by_first_choices(opening: Game) -> Bool {
  var game = opening
  while rival.plan(game, if game.turn() == :you { 1 } else { rival.lookahead }) is some(plan) {
    game.roll(plan.direction) catch _ { panic("a planned roll is never refused") }
  }

  game.winner() == :you
}

// Whether you could beat the rival by always making a roll that looks best right now, whichever you
// take in a tie.
pub fn can_win_without_thinking(game: Game) -> Bool {
  if game.winner() is some(side) { return side == :you }
  if game.turn() == :rival {
    plan = rival.plan(game) else panic("there's a roll to make until the game is over")
    reply = game.after(plan.direction) else panic("a planned roll is never refused")
    return can_win_without_thinking(reply)
  }

  options = Direction.all.filter_map(direction => game.after(direction))
  best = options.map(next => first_impression(next)).max()
  options.any(next => first_impression(next) == best and can_win_without_thinking(next))
}

// How good a roll looks to you, from the game that it leads to. Greater is better.
fn first_impression(next: Game) -> (Bool, Bool, Int) {
  (next.winner() == :you, next.winner() != :rival, next.ball.lead(:you))
}
