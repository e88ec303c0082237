import ./game { Ground }
import ./fixtures { drawn, rolled }

fn sample() -> Game { drawn(["", "", "0 0 5", "0 0 9"]) }

test "a turn is your roll and the rival's reply" {
  var history = History.new(sample())
  turn = history.roll(:west)
  expect turn == Turn {
    before: sample(),
    direction: :west,
    rolled: rolled(sample(), "w"),
    reply: Plan { direction: :south, outlook: :winning },
    after: rolled(sample(), "ws"),
  }

  expect history.turns == [turn]
  expect history.game == turn.after
}

test "a roll that ends the game gets no reply, and no turn follows it" {
  opening = drawn(["", "", "0 0 5", "0 9"])
  var history = History.new(rolled(opening, "ww"))
  expect history.roll(:south).reply is none
  expect history.game == rolled(opening, "wws")
  expect history.roll(:south) fails :game_over
  expect history.turns.size == 1
}

test "take-backs retrace the game to its start, in any yard" (
  ground: Ground,
  directions: List<Direction>,
) {
  var history = History.new(Game.new(ground)), earlier = List<History>()
  for direction in directions {
    before = history
    _ = history.roll(direction) catch _ { continue }
    if history.game.ending() is none { earlier.push(before) } else { history = copy before }
  }

  while earlier.pop() is some(expected) {
    expect history.take_back() is not none
    expect history == expected
  }

  expect history.take_back() is none
  expect history == History.new(Game.new(ground))
}
