// The computer's player, which searches the rolls ahead by alpha-beta.
import ./game { Game }
import ./yard { Direction }

// This counts both players' rolls. Looking much further makes the rival nearly unbeatable.
pub const lookahead = 6

// A finished game outweighs any lead in an unfinished one.
const win = 100
const beyond_any_score = 1000

pub type Outlook = winning | unclear | losing
pub data Plan { direction: Direction, outlook: Outlook }

// Picks a roll for whoever's turn it is, looking `depth` rolls ahead, this one included.
// Among equally good rolls, it prefers one toward that player's own window.
pub fn plan(game: Game, depth: Int = lookahead) -> Plan? {
  require depth >= 1
  claim (result is none) == (game.ending() is not none)
  claim if result is some(chosen) { game.after(chosen.direction) is not none }

  var best: Plan? = none, best_rank = (0, 0)
  for direction in Direction.all {
    next = game.after(direction) else continue
    value = -score(next, depth - 1, -beyond_any_score, beyond_any_score)
    rank = (value, next.ball.lead(game.turn()))
    if best is none or rank > best_rank {
      best = Plan { direction, outlook: outlook_of(value) }
      best_rank = rank
    }
  }

  best
}

// Whether the player whose turn it is can win within `depth` rolls, whatever the other does.
pub fn can_force_win(game: Game, depth: Int) -> Bool { score(game, depth, win - 1, win) >= win }

fn outlook_of(value: Int) -> Outlook {
  if value >= win { :winning } else if value <= -win { :losing } else { :unclear }
}

// The game's worth to the player whose turn it is. A worth outside `floor..=ceiling` can't affect
// the caller's choice, so the nearer of those two may be returned in its place.
fn score(game: Game, depth: Int, floor: Int, ceiling: Int) -> Int {
  if game.winner() is some(side) {
    // Counting the unused depth makes it hurry to a win and put off a loss.
    return if side == game.turn() { win + depth } else { -win - depth }
  }

  if depth <= 0 { return game.ball.lead(game.turn()) }

  var best = floor
  for direction in Direction.all {
    next = game.after(direction) else continue
    best = max(best, -score(next, depth - 1, -ceiling, -best))
    if best >= ceiling { break }
  }

  best
}
