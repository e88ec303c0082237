import ./plain_search { surely_wins }
import ./fixtures { drawn, played_perfectly, rolled }

test "a yard has five drifts, and eight different children who aren't in them" (number: Int) {
  game = new_game(number)
  expect game.patch(game.ball) == Patch {}
  expect game.ground.count(patch => patch.snow >= 6) == 5
  expect game.ground.count(patch => 1 <= patch.snow <= 3) == 24
  expect game.ground.count(patch => patch.child is not none and patch.snow <= 3) == 8
  expect Set.of(game.ground.filter_map(patch => patch.child)).size == 8
}

test "a number always gives the same yard, and the next gives another" {
  number = each(Int.min_value(), -1, 0, 1, 9999, Int.max_value() - 1)
  expect new_game(number) == new_game(number)
  expect new_game(number) != new_game(number + 1)
}

// `rolls` is a game that you win, with both players' rolls in turn.
fn check_remembered(number: Int, rolls: Str, rows: [Str]) {
  var game = new_game(number)
  expect game == drawn(rows)
  for at in 0..rolls.size {
    next = rolled(game, rolls[at..at + 1])
    if game.turn() == :rival {
      reply = rival.plan(game) else panic("the game ended early")
      expect game.after(reply.direction) == next
    }

    game = next
  }

  expect game.winner() == :you
}

// Players remember these numbers, so mend the code if this fails, and leave the yards as they are.
test "a number gives the yard that it always has, and the same rolls still win it" {
  check_remembered(1, "wswswnnnn", [
    "9     2hana 9     2milo 1     2",
    "1     1     2     2     1     2dev",
    "7     9     2     0     1     3",
    "3     2cleo 1     1     1     1",
    "2finn 2kofi 3     7     3elif 1lena",
  ])
  check_remembered(9999, "wnwwsenene", [
    "1ivo  8     1     3     1     2dev",
    "3     1     2     1     1     1cleo",
    "2     2     2juno 0     2     7",
    "9     3gus  2     2bo   1     1",
    "2noor 9     2     2     9     1pia",
  ])
  check_remembered(-1, "wseeeswnwswnwswnnnne", [
    "2ada  7     2     2     2     2",
    "2     1kofi 6     2milo 1     6",
    "2     7     2     0     2     1",
    "1     3pia  1bo   2     7     2cleo",
    "1finn 1     2hana 2     2     1",
  ])
  check_remembered(Int.max_value(), "wswswnnnnee", [
    "1juno 7     7     1     2milo 1noor",
    "2pia  3     2     3     1otto 2",
    "3ivo  9     2     0     1     2",
    "2     3hana 3     2     2     2",
    "2     1     9     1     2ada  9",
  ])
  check_remembered(Int.min_value(), "wswswnnenene", [
    "3     6     7     6     1cleo 1gus",
    "2     2     1     2     3     2milo",
    "2     1     2noor 0     1     8",
    "2lena 1otto 1     1bo   2     1elif",
    "1     2     2     2     1     8",
  ])
}

test "every yard can be won, whatever the rival does" {
  expect surely_wins(new_game(each(1..=40)), :you, 20)
}

test "perfect play beats the real rival, but not in under nine rolls" {
  (game, _) = played_perfectly(new_game(each(1..=40)))
  expect game.winner() == :you
  expect game.roll_count >= 9
}

test "no first roll loses within four rolls, if your second is careful" {
  var game = new_game(each(1..=40))
  game.roll(each(Direction.all))
  for _ in 0..3 {
    plan = rival.plan(game) else break
    game.roll(plan.direction)
  }

  expect game.winner() != :rival
}

test "nobody can force an early win" {
  game = new_game(each(1..=40))
  expect not surely_wins(game, :you, 8)
  for direction in Direction.all {
    expect not surely_wins(rolled(game, direction.name[..1]), :rival, 3)
  }
}
