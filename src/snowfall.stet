// Turns a yard number into a yard that's worth playing.
import random
import ./children { Child }
import ./game { Depth, Game, Ground, Patch, start, times_in, usual_bell }
import ./rival
import ./yard { Direction, all_squares, square_count }

pub const min_drift_depth = 6

const child_count = 8
const drift_count = 5
const ordinary_depths: [Depth; 8] = [1, 1, 1, 2, 2, 2, 2, 3]

// A win that can be forced within this many rolls would be over too soon.
const too_quick = 8

// Most scatterings are thrown away, but one is found within milliseconds.
pub fn new_game(yard_number: Int) -> Game {
  claim result == Game.new(result.ground)
  claim every child: Child { times_in(result.ground, child) <= 1 }

  // You can win whatever the rival does, but neither side can force an early win.
  claim rival.can_win(result, :you, 20)
  claim not rival.can_win(result, :you, 8)
  claim every direction: Direction {
    if result.after(direction) is some(next) { not rival.can_win(next, :rival, 3) }
  }

  var rng = random.new(yard_number)
  loop {
    game = Game.new(scatter(edit rng))
    if is_worth_playing(game) { return game }
  }
}

fn scatter(edit rng: random.Rng) -> Ground {
  // No child is in two places.
  claim every child: Child { times_in(result, child) <= 1 }

  var squares = all_squares().filter(square => square != start)
  rng.shuffle(edit squares)
  children = rng.sample(Child.all, child_count)

  var ground: Ground = [Patch {}; square_count]
  for place, square in squares {
    invariant every child: Child {
      times_in(ground, child) <= children.first_items(place).count_of(child)
    }

    is_drift = place >= squares.size - drift_count
    snow = if is_drift {
      min_drift_depth + rng.below(4)
    } else {
      ordinary_depths[rng.below(ordinary_depths.size)]
    }

    ground[square.index()] = Patch { snow, child: children.get(place) }
  }

  ground
}

// You can win against any rival, but not at once. This decides which yard a number gives, so any
// change takes away yards that players remember.
fn is_worth_playing(game: Game) -> Bool {
  not has_opening_trap(game)
    and not rival.can_force_win(game, too_quick)
    and not wins_by_first_choices(game)
    and rival.can_force_win(game, usual_bell)
}

// Whether some first roll would let the rival win in two rolls of its own, before you'd had a game.
fn has_opening_trap(game: Game) -> Bool {
  Direction.all.any(
    direction => game.after(direction) is some(next) and rival.can_force_win(next, 3)
  )
}

// Whether you'd beat the rival by always making the roll that looks best right now, and taking the
// first of north, east, south and west in a tie. That's only one of the ways to play without
// thinking.
fn wins_by_first_choices(opening: Game) -> Bool {
  var game = opening
  while rival.plan(game, if game.turn() == :you { 1 } else { rival.lookahead }) is some(plan) {
    game.roll(plan.direction) catch _ { panic("a planned roll is never refused") }
  }

  game.winner() == :you
}

// Whether you could beat the rival by always making a roll that looks best right now, whichever you
// take in a tie.
pub fn can_win_without_thinking(game: Game) -> Bool {
  if game.winner() is some(side) { return side == :you }
  if game.turn() == :rival {
    plan = rival.plan(game) else panic("there's a roll to make until the game is over")
    reply = game.after(plan.direction) else panic("a planned roll is never refused")
    return can_win_without_thinking(reply)
  }

  options = Direction.all.filter_map(direction => game.after(direction))
  best = options.map(next => first_impression(next)).max()
  options.any(next => first_impression(next) == best and can_win_without_thinking(next))
}

// How good a roll looks to you, from the game that it leads to. Greater is better.
fn first_impression(next: Game) -> (Bool, Bool, Int) {
  (next.winner() == :you, next.winner() != :rival, next.ball.lead(:you))
}
