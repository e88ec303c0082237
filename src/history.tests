import server/scenarios
import ./fixtures { drawn, rolled }
import ./game { Ground }
import ./main { with_game }
import ./sessions { lines_with, refereed, rolls_to_the_end }

fn sample() -> Game { drawn(["", "", "0 0 5", "0 0 9"]) }

test "a turn is your roll and the rival's reply" {
  var history = History.new(sample())
  turn = history.roll(:west)
  expect turn == Turn {
    before: sample(),
    direction: :west,
    rolled: rolled(sample(), "w"),
    reply: Plan { direction: :south, outlook: :winning },
    after: rolled(sample(), "ws"),
  }

  expect history.turns == [turn]
  expect history.game == turn.after
}

test "a roll that ends the game gets no reply, and no turn follows it" {
  opening = drawn(["", "", "0 0 5", "0 9"])
  var history = History.new(rolled(opening, "ww"))
  expect history.roll(:south).reply is none
  expect history.game == rolled(opening, "wws")
  expect history.roll(:south) fails :game_over
  expect history.turns.size == 1
}

test "take-backs retrace the game to its start, in any yard" (
  ground: Ground,
  directions: List<Direction>,
) {
  var history = History.new(Game.new(ground)), earlier = List<History>()
  for direction in directions {
    before = history
    _ = history.roll(direction) catch _ { continue }
    if history.game.ending() is none { earlier.push(before) } else { history = copy before }
  }

  while earlier.pop() is some(expected) {
    expect history.take_back() is not none
    expect history == expected
  }

  expect history.take_back() is none
  expect history == History.new(Game.new(ground))
}

test "a game can be taken back to its start, and no further" with scenarios {
  with_game(() => {
    output = refereed(551, "w\nw\nn\nu\nu\nu\nu\n{rolls_to_the_end}")
    expect lines_with(output, "take back") == [
      "You take back your roll north, and Wren's roll east.",
      "You take back your roll west, and Wren's roll north.",
      "You take back your roll west, and Wren's roll south.",
      "There's nothing to take back.",
    ]
  })
}

test "a finished game stays finished" with scenarios {
  // Your roll ends the first game, and Wren's ends the second.
  rolls = each("s\nw\n", "w\ne\n")
  with_game(() => { expect refereed(1, "{rolls}undo\n") == refereed(1, rolls) })
}
