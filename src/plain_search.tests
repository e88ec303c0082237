import ./game { Game }
import ./yard { Direction, Side }

// A plain model, with no scores or pruning: can `side` be sure of winning within `depth` rolls?
pub fn surely_wins(game: Game, side: Side, depth: Int) -> Bool {
  if game.winner() is some(winner) { return winner == side }
  if depth == 0 { return false }

  options = Direction.all.filter_map(direction => game.after(direction))
  if game.turn() == side {
    options.any(next => surely_wins(next, side, depth - 1))
  } else {
    options.all(next => surely_wins(next, side, depth - 1))
  }
}
