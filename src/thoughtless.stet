// Playing without thinking: you always make a roll that looks best right now.
//
// Two rolls can look equally good, so there are two tests of whether that wins a yard. The narrow
// one takes the first roll in a tie, and is part of making a yard. The wide one tries them all, and
// finds many more easy yards. It can't take the narrow one's place, since those yards would then
// lose their numbers. So it only keeps them from being picked at random.
import ./game { Game }
import ./rival
import ./yard { Direction }

// Whether you'd win by taking the first of north, east, south and west in a tie.
//
// This must never change its answers, and so nor may the helpers below. It decides which yard a
// number gives, and players remember the numbers.
pub fn wins_by_first_choices(game: Game) -> Bool {
  if game.winner() is some(side) { return side == :you }
  wins_by_first_choices(next_games(game)[0])
}

// Whether you could win, if you took the right roll in each tie.
//
// This only sifts random yards, so a change to it would give no number another yard.
pub fn can_win_without_thinking(game: Game) -> Bool {
  if game.winner() is some(side) { return side == :you }
  next_games(game).any(next => can_win_without_thinking(next))
}

// Where an unfinished game may be after one more roll. That's the rival's usual reply, or else each
// roll of yours that looks best, from north round to west.
fn next_games(game: Game) -> List<Game> {
  if game.turn() == :rival {
    plan = rival.plan(game) else panic("there's a roll to make until the game is over")
    reply = game.after(plan.direction) else panic("a planned roll is never refused")
    return [reply]
  }

  var games = Direction.all.filter_map(direction => game.after(direction))
  best = games.map(next => first_impression(next)).max()
  games.retain(next => first_impression(next) == best)
  games
}

// How good a roll looks to you, from the game that it leads to. Greater is better.
fn first_impression(next: Game) -> (Bool, Bool, Int) {
  (next.winner() == :you, next.winner() != :rival, next.ball.lead(:you))
}
