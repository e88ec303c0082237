// A plain search to the end of the game, which shares nothing with the rival's.
fn you_can_win(game: Game) -> Bool {
  if game.winner() is some(side) { return side == :you }

  options = Direction.all.filter_map(direction => game.after(direction))
  if game.turn() == :you {
    options.any(next => you_can_win(next))
  } else {
    options.all(next => you_can_win(next))
  }
}

test "a yard has five drifts, and eight different children who aren't in them" (number: Int) {
  game = new_game(number)
  expect game.patch(game.ball) == Patch {}
  expect game.ground.count(patch => patch.snow >= 6) == 5
  expect game.ground.count(patch => 1 <= patch.snow <= 3) == 24
  expect game.ground.count(patch => patch.child is not none and patch.snow <= 3) == 8
  expect Set.of(game.ground.filter_map(patch => patch.child)).size == 8
}

test "a number always gives the same yard, and the next gives another" {
  number = each(Int.min_value(), -1, 0, 1, 9999, Int.max_value() - 1)
  expect new_game(number) == new_game(number)
  expect new_game(number) != new_game(number + 1)
}

test "every yard can be won, whatever the rival does" { expect you_can_win(new_game(each(1..=40))) }

test "perfect play beats the real rival, but not in under nine rolls" {
  var game = new_game(each(1..=40))
  while rival.plan(game, if game.turn() == :you { 20 } else { 6 }) is some(plan) {
    game.roll(plan.direction)
  }

  expect game.winner() == :you
  expect game.rolls >= 9
}

test "no first roll loses within four rolls, if your second is careful" {
  var game = new_game(each(1..=40))
  game.roll(each(Direction.all))
  for _ in 0..3 {
    plan = rival.plan(game) else break
    game.roll(plan.direction)
  }

  expect game.winner() != :rival
}
