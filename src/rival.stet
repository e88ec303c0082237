// The computer's player, which searches the rolls ahead by alpha-beta.
import ./game { Game, differ_only_in_bell }
import ./yard { Direction, Side }

// This counts both players' rolls. Looking much further makes the rival nearly unbeatable.
pub const lookahead = 6

// A finished game outweighs any lead in an unfinished one.
const win = 100
const beyond_any_score = 1000

pub type Outlook = winning | unclear | losing
pub data Plan { direction: Direction, outlook: Outlook }

// Whether `side` can win within `depth` rolls, whatever the other side does. This is what the
// search is proved against, so it has no scores and no pruning.
pub spec fn can_win(game: Game, side: Side, depth: Int) -> Bool {
  decreases max(depth, 0)

  if game.winner() is some(winner) { return winner == side }
  if depth <= 0 { return false }

  if game.turn() == side {
    any direction: Direction {
      game.after(direction) is some(next) and can_win(next, side, depth - 1)
    }
  } else {
    every direction: Direction {
      if game.after(direction) is some(next) { can_win(next, side, depth - 1) }
    }
  }
}

// A bell makes no difference to a search that stops short of it.
pub proof fn a_far_bell_changes_nothing(one: Game, other: Game, side: Side, depth: Int) {
  require differ_only_in_bell(one, other)
  require 0 <= depth < min(one.rolls_left(), other.rolls_left())
  decreases depth
  claim can_win(one, side, depth) == can_win(other, side, depth)

  if depth > 0 {
    prove every direction: Direction {
      match (one.after(direction), other.after(direction)) {
        (some(next), some(twin)) => can_win(next, side, depth - 1) == can_win(twin, side, depth - 1)
        (none, none) => true
        else => false
      }
    } by {
      if one.after(direction) is some(next) and other.after(direction) is some(twin) {
        a_far_bell_changes_nothing(next, twin, side, depth - 1)
      }
    }
  }
}

// Picks a roll for whoever's turn it is, looking `depth` rolls ahead, this one included.
// Among equally good rolls, it prefers one toward that player's own window.
pub fn plan(game: Game, depth: Int = lookahead) -> Plan? {
  require depth >= 1
  claim (result is none) == (game.ending() is not none)
  claim if result is some(chosen) { game.after(chosen.direction) is not none }

  // It keeps any sure win in sight, and only walks into a trap if every roll does.
  claim if result is some(chosen) and game.after(chosen.direction) is some(next) {
    every side: Side { can_win(next, side, depth - 1) == can_win(game, side, depth) }
  }

  claim if result is some(chosen) {
    (chosen.outlook == :winning) == can_win(game, game.turn(), depth)
      and (chosen.outlook == :losing) == can_win(game, game.turn().other(), depth)
  }

  var best: Plan? = none, best_rank = (0, 0)
  for at, direction in Direction.all {
    // The rank says truly whether the best roll wins or loses, and no roll so far does better.
    invariant if best is some(chosen) {
      chosen.outlook == outlook_of(best_rank.0)
        and game.after(chosen.direction) is some(next)
        and (best_rank.0 >= win) == can_win(next, game.turn(), depth - 1)
        and (best_rank.0 <= -win) == can_win(next, game.turn().other(), depth - 1)
    }

    invariant every tried in Direction.all[..at] {
      if game.after(tried) is some(next) {
        best is not none
          and (best_rank.0 >= win or not can_win(next, game.turn(), depth - 1))
          and (best_rank.0 > -win or can_win(next, game.turn().other(), depth - 1))
      }
    }

    next = game.after(direction) else continue
    value = -score(next, depth - 1, -beyond_any_score, beyond_any_score)
    rank = (value, next.ball.lead(game.turn()))
    if best is none or rank > best_rank {
      best = Plan { direction, outlook: outlook_of(value) }
      best_rank = rank
    }
  }

  best
}

// Whether the player whose turn it is can win within `depth` rolls, whatever the other does.
pub fn can_force_win(game: Game, depth: Int) -> Bool {
  require depth >= 0
  claim result == can_win(game, game.turn(), depth)

  score(game, depth, win - 1, win) >= win
}

// Whether the other player can win within `depth` rolls, whatever the one whose turn it is does.
pub fn is_forced_to_lose(game: Game, depth: Int) -> Bool {
  require depth >= 0
  claim result == can_win(game, game.turn().other(), depth)

  score(game, depth, -win, -win + 1) <= -win
}

fn outlook_of(value: Int) -> Outlook {
  if value >= win { :winning } else if value <= -win { :losing } else { :unclear }
}

// The game's worth to the player whose turn it is. A worth outside `floor..=ceiling` can't affect
// the caller's choice, so the nearer of those two may be returned in its place.
fn score(game: Game, depth: Int, floor: Int, ceiling: Int) -> Int {
  proved require depth >= 0
  claim if floor < win <= ceiling { (result >= win) == can_win(game, game.turn(), depth) }
  claim if floor <= -win < ceiling {
    (result <= -win) == can_win(game, game.turn().other(), depth)
  }

  if game.winner() is some(side) {
    // Counting the unused depth makes it hurry to a win and put off a loss.
    return if side == game.turn() { win + depth } else { -win - depth }
  }

  if depth <= 0 { return game.ball.lead(game.turn()) }

  var best = floor
  for at, direction in Direction.all {
    // `best` is a win if any roll so far wins, and a loss if all of them lose.
    invariant if floor < win <= ceiling {
      (best >= win) == any tried in Direction.all[..at] {
        game.after(tried) is some(next) and can_win(next, game.turn(), depth - 1)
      }
    }

    invariant if floor <= -win < ceiling {
      (best <= -win) == every tried in Direction.all[..at] {
        if game.after(tried) is some(next) { can_win(next, game.turn().other(), depth - 1) }
      }
    }

    next = game.after(direction) else continue
    best = max(best, -score(next, depth - 1, -ceiling, -best))
    if best >= ceiling { break }
  }

  best
}
