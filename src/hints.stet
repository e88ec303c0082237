// Where your sure wins lie, and when you last had one.
import ./game { Game }
import ./history { History }
import ./rival
import ./yard { Direction }

pub type Hint = rolls(List<Direction>) | turns_back(Int)

// Whether you can win whatever the rival does, looking all the way to the bell.
pub spec fn is_sure_win(game: Game) -> Bool {
  rival.can_win(game, :you, game.bell - game.roll_count)
}

fn has_sure_win(game: Game) -> Bool {
  claim result == is_sure_win(game)

  match game.turn() {
    :you => rival.can_force_win(game, game.rolls_left())
    :rival => rival.is_forced_to_lose(game, game.rolls_left())
  }
}

pub fn hint(history: History) -> Hint {
  proved require history.game.ending() is none

  // It names every roll that keeps a sure win and no other, from north round to west.
  claim (result is :rolls(_)) == is_sure_win(history.game)
  claim if result is :rolls(named) {
    not named.is_empty()
      and named == Direction.all.filter(
        direction => history.game.after(direction) is some(next) and is_sure_win(next)
      )
  }

  claim if result is :turns_back(count) { is_last_sure_turn(history, history.turns.size - count) }

  rolls = Direction.all.filter(
    direction => history.game.after(direction) is some(next) and has_sure_win(next)
  )
  if not rolls.is_empty() { return :rolls(rolls) }
  :turns_back(history.turns.size - last_sure_turn(history))
}

pub spec fn is_last_sure_turn(history: History, at: Int) -> Bool {
  0 <= at < history.turns.size
    and is_sure_win(history.turns[at].before)
    and every later in at + 1..history.turns.size { not is_sure_win(history.turns[later].before) }
}

// The index of the latest turn that you began with a sure win. The search runs backward, because a
// sure win that was lost can come back when the rival slips.
pub fn last_sure_turn(history: History) -> Int {
  claim is_last_sure_turn(history, result)

  history.turns.find_last_where(turn => has_sure_win(turn.before))
    else panic("every yard begins with a sure win")
}

// If every roll of yours was one that a hint names, you still have a sure win. So there's another
// hint to follow until the game is over, and then you've won.
pub proof fn following_hints_wins(history: History) {
  require is_sure_win(history.opening)
  require every turn in history.turns {
    turn.before.after(turn.direction) is some(next) and is_sure_win(next)
  }

  claim is_sure_win(history.game)
  claim if history.game.ending() is not none { history.game.winner() == :you }
}
