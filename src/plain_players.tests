// The tests' own ways to play without thinking, which rank a roll by none of the program's code.
import ./game { Game }
import ./rival
import ./yard { Direction, Side }

// Takes a win if there is one, and otherwise heads for your window without losing on the spot. In a
// tie, it takes the first of north, east, south and west.
pub fn thoughtless_roll(game: Game) -> Game {
  options = Direction.all.filter_map(direction => game.after(direction))
  options.min_by(
    next => (next.winner() != :you, next.winner() == :rival, next.ball.column + next.ball.row)
  ) else panic("the game is over")
}

// Who wins each game in which you take a win if there is one, and otherwise head for your window
// without losing on the spot. Where rolls look equally good, there's a game for each.
pub fn winners_without_thinking(game: Game) -> List<Side> {
  if game.winner() is some(side) { return [side] }
  if game.turn() == :rival {
    reply = rival.plan(game) else panic("the game goes on")
    return winners_without_thinking(game.after(reply.direction) else panic("it was refused"))
  }

  options = Direction.all.filter_map(direction => game.after(direction))
  if options.any(next => next.winner() == :you) { return [:you] }

  safe = options.filter(next => next.winner() is none)
  nearest = safe.map(next => next.ball.column + next.ball.row).min() else return [:rival]
  safe
    .filter(next => next.ball.column + next.ball.row == nearest)
    .flat_map(next => winners_without_thinking(next))
}
