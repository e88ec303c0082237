import ./plain_players { thoughtless_roll, winners_without_thinking }
import ./snowfall

test "no yard is won by always taking the first of the rolls that look best" {
  var game = snowfall.new_game(each(1..=100))
  while game.ending() is none {
    game = thoughtless_roll(game)
    if rival.plan(game) is some(reply) { game.roll(reply.direction) }
  }

  expect game.winner() == :rival
}

test "a yard is only passed over if it can be won without thinking" (number: Int) {
  game = snowfall.new_game(number)
  expect can_win_without_thinking(game) == winners_without_thinking(game).has(:you)
}
