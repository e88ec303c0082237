import ./fixtures { drawn, rolled, six_bells }

fn sample() -> Game {
  drawn([
    "1 1 1    1    1 1",
    "1 1 2bo  9    1 1",
    "1 9 3ada 0    9 1",
    "1 1 1    9cleo 1 1",
    "1 1 1    1    1 1",
  ])
}

test "a square is bare with no snow, and a drift from 6 deep" {
  expect Patch { snow: 0 }.cover() == :bare
  expect Patch { snow: each(1..=5) }.cover() == :snow
  expect Patch { snow: each(6..=9) }.cover() == :drift
}

test "a roll gathers the snow and the child" {
  game = rolled(sample(), "wn")
  expect game.ball == Square { column: 2, row: 1 }
  expect game.weight == 6
  expect game.friends == [Child.ada, Child.bo]
  expect (game.pushers(), game.pushers_needed()) == (4, 2)
  expect game.snow_on_ground() == sample().snow_on_ground() - 5
}

test "a square that's crossed twice gives nothing more" {
  once = rolled(sample(), "wnes")
  twice = rolled(once, "w")
  expect twice.weight == once.weight
  expect twice.friends == once.friends
}

test "two pushers move 10, and not 11" {
  at_the_limit = rolled(sample(), "e")
  expect at_the_limit.weight == 10
  expect at_the_limit.ending() is none

  var stuck = rolled(at_the_limit, "e")
  expect stuck.ending() == :too_heavy
  expect stuck.winner() == :rival
  expect stuck.roll(each(Direction.all)) fails :game_over
}

test "a child who joins in a drift helps to push it out" {
  game = rolled(drawn(["", "", "0 9ada 5"]), "ww")
  expect (game.weight, game.pushers(), game.pushers_needed()) == (15, 3, 3)
  expect game.ending() is none
}

test "the nearer window wins, whoever rolled last" {
  expect rolled(drawn(["", "", "0 9 5"]), "ww").winner() == :you
}

test "the ball goes neither back nor through a wall" {
  var game = rolled(sample(), "wss")
  expect game.roll(:north) fails :pushers_in_the_way
  expect game.roll(:south) fails :wall
  expect game == rolled(sample(), "wss")
}

test "the bell ends a game that goes in circles" {
  last_roll = rolled(drawn([]), "wnes".repeat(4) + "wne")
  expect last_roll.winner() is none

  var over = rolled(last_roll, "s")
  expect over.ending() == :bell
  expect over.winner() == :rival
  expect over.roll(:west) fails :game_over
}

test "a ball that sticks on the last roll is too heavy, bell or no bell" {
  game = rolled(drawn(["0 0 0 9", "0 0 1"]), "wnes".repeat(4) + "wnen")
  expect game.roll_count == 20
  expect game.ending() == :too_heavy
}

test "the bell rings when it was asked for, and no roll follows it" {
  bell = each(six_bells)
  last_roll = rolled(drawn([], bell), "wnes".repeat(5)[..bell - 1])
  expect (last_roll.rolls_left(), last_roll.ending()) == (1, none)

  var over = rolled(last_roll, "wnes".repeat(5)[bell - 1..bell])
  expect (over.rolls_left(), over.ending()) == (0, :bell)
  expect over.winner() == if bell % 4 == 2 { :you } else { :rival }
  expect over.roll(each(Direction.all)) fails :game_over
}

test "a ball that sticks as an early bell rings is too heavy" {
  game = rolled(drawn(["", "", "0 9 1"], bell: 10), "wneswnesww")
  expect (game.rolls_left(), game.ending()) == (0, :too_heavy)
}

test "no snow or child goes missing, in any yard" (ground: Ground, directions: List<Direction>) {
  var game = Game.new(ground)
  for direction in directions {
    game.roll(direction) catch _ {}
    expect game.ground.sum(patch => patch.snow) + game.weight == ground.sum(patch => patch.snow) + 1
    for child in Child.all {
      waiting = game.ground.count(patch => patch.child == child)
      pushing = game.friends.count(friend => friend == child)
      expect waiting + pushing == ground.count(patch => patch.child == child)
    }
  }
}
