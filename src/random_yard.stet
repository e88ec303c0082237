// Picks a yard for you, when you don't ask for one.
import ./bells
import ./game { Bell }
import ./thoughtless

// The number is short enough to remember.
const max_number = 9999

// Returns the number of a yard that can be won with this bell, but only with thought. That's about
// one in seven with the usual bell. The others can still be asked for by number.
pub fn pick(bell: Bell) -> Int {
  claim 1 <= result <= 9999

  loop {
    number = 1 + Random.below(max_number)
    game = bells.new_game_with_bell(number, bell) else continue
    if not thoughtless.can_win_without_thinking(game) { return number }
  }
}
