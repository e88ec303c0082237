import ./fixtures { drawn, rolled }

fn sample() -> Game {
  drawn([
    "1    2 1      3 1    8",
    "1    7 2cleo  9 1gus 1",
    "2pia 9 3ada   0 1    1",
    "1    1 1      2 1    6",
    "1    1 3noor  1 2    1",
  ])
}

test "the board shows the yard, the numbers and where each roll leads" {
  expected = """
       YOUR WINDOW
      +-[_|_]------------------------------------------------+
      |  1        2        1        3        1     : ^8^     |    N
      |                                    . . . . :         |  W + E
      |  1       ^7^       2 Cleo  (@)    :  1 Gus    1      |    S
      |                           . . . . :                  |
      |  2 Pia   ^9^       3 Ada : ooo       1        1      |
      |                  . . . . :                           |
      |  1        1     :  1        2        1       ^6^     |
      |         . . . . :                                    |
      |  1     :  1        3 Noor   1        2        1      |
      +------------------------------------------------[_|_]-+
                                                WREN'S WINDOW
    Pushers: 2, needed: 2. The ball weighs 10, and they can move 10.
    Snow: 65 on the ground + 10 in the ball = 75.
    Steps to your window: 4, to Wren's: 5. Rolls until the bell: 19.

      n  north  +3 snow        Pushers: 2, needed: 3  ENDS at your window
      e  east   +1 snow, Gus   Pushers: 3, needed: 3
      w  west   +2 snow, Cleo  Pushers: 3, needed: 3
    """
  expect board(rolled(sample(), "n")) == expected
}

test "the ball leaves a bare track, and those who joined have left their squares" {
  lines = map(rolled(sample(), "wnee")).lines().map(line => copy line)
  expect lines[4] == "  |  1       ^7^       _       ooo    : (@)       1      |    S"
  expect lines[6] == "  |  2 Pia   ^9^       _     :  _        1        1      |"
}

test "the count runs down from the bell that was asked for" {
  expect numbers(drawn([], bell: 12)).ends_with("Rolls until the bell: 12.")
  expect numbers(rolled(drawn([], bell: 12), "wne")).ends_with("Rolls until the bell: 9.")
}

test "the pushers go inside when the game is over" {
  expect not map(rolled(sample(), "nn")).contains("ooo")
}
