import ./fixtures { drawn, rolled }

fn sample() -> Game { drawn(["", "0 0 2bo", "0 9 7"]) }

test "a roll is told with both numbers, and whoever joined" {
  first = rolled(sample(), "w")
  expect roll(sample(), :west, first)
    == "You roll it west, into a drift 7 deep. Pushers: 2, needed: 2."
  expect roll(first, :north, rolled(first, "n"))
    == "Wren rolls it north, through 2 snow. Pushers: 3, needed: 2.\n"
      + "  Bo joins the push, with only one glove."
  expect roll(first, :south, rolled(first, "s"))
    == "Wren rolls it south, over bare ground. Pushers: 2, needed: 2."
}

test "the result says why the ball stopped, and who won" {
  expect result(rolled(sample(), "ww")).lines() == [
    "You lean on it together. It creaks, and stays where it is.",
    "It's nearer to your window. Your class wins!",
  ]
  expect result(rolled(sample(), "eswn".repeat(5))).lines() == [
    "The bell rings. One by one, the hands come away.",
    "It's nearer to Wren's window. Wren's class wins.",
  ]
}

test "a hint is one line, however many rolls it names" {
  expect hint(:rolls([:west])) == "A sure win lies west."
  expect hint(:rolls([:east, :west])) == "A sure win lies east or west."
  expect hint(:rolls([:east, :south, :west])) == "A sure win lies east, south or west."
  expect hint(:rolls([:north, :east, :south, :west]))
    == "A sure win lies north, east, south or west."
  expect hint(:turns_back(1)) == "There's no sure win from here. Your last was 1 turn back."
  expect hint(:turns_back(2)) == "There's no sure win from here. Your last was 2 turns back."
}
