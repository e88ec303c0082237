// Turns a yard number into a yard that's worth playing.
//
// Players remember yard numbers. Every constant and every random draw here decides which yard a
// number gives, and so does the rival's play, so none of them may change.
import random
import ./children { Child }
import ./game {
  Depth, Game, Ground, Patch, max_depth, min_drift_depth, start, times_in, usual_bell,
}
import ./rival
import ./thoughtless
import ./yard { Direction, all_squares, square_count }

const child_count = 8
const drift_count = 5
const drift_depth_count = max_depth - min_drift_depth + 1
const ordinary_depths: [Depth; 8] = [1, 1, 1, 2, 2, 2, 2, 3]

// A win that can be forced within this many rolls would be over too soon.
const too_quick = 8

// An opening trap takes two of the rival's rolls, and one of yours between them.
const trap_rolls = 3

// Most scatterings are thrown away, but one is found within milliseconds.
pub fn new_game(yard_number: Int) -> Game {
  claim result == Game.new(result.ground)
  claim every child: Child { times_in(result.ground, child) <= 1 }

  // You can win whatever the rival does, but neither side can force an early win.
  claim rival.can_win(result, :you, 20)
  claim not rival.can_win(result, :you, 8)
  claim every direction: Direction {
    if result.after(direction) is some(next) { not rival.can_win(next, :rival, 3) }
  }

  var rng = random.new(yard_number)
  loop {
    game = Game.new(scatter(edit rng))
    if is_worth_playing(game) { return game }
  }
}

fn scatter(edit rng: random.Rng) -> Ground {
  // No child is in two places.
  claim every child: Child { times_in(result, child) <= 1 }

  var squares = all_squares().filter(square => square != start)
  rng.shuffle(edit squares)
  children = rng.sample(Child.all, child_count)

  var ground: Ground = [Patch {}; square_count]
  for place, square in squares {
    invariant every child: Child {
      times_in(ground, child) <= children.first_items(place).count_of(child)
    }

    is_drift = place >= squares.size - drift_count
    snow = if is_drift {
      min_drift_depth + rng.below(drift_depth_count)
    } else {
      ordinary_depths[rng.below(ordinary_depths.size)]
    }

    ground[square.index()] = Patch { snow, child: children.get(place) }
  }

  ground
}

// You can win against any rival, but not at once.
fn is_worth_playing(game: Game) -> Bool {
  not has_opening_trap(game)
    and not rival.can_force_win(game, too_quick)
    and not thoughtless.wins_by_first_choices(game)
    and rival.can_force_win(game, usual_bell)
}

// Whether some first roll would let the rival win before you'd had a game.
fn has_opening_trap(game: Game) -> Bool {
  Direction.all.any(
    direction => game.after(direction) is some(next) and rival.can_force_win(next, trap_rolls)
  )
}
