import ./fixtures { drawn, numbered, rolled }

fn sample() -> Game { drawn(["", "0 0 2bo", "0 9 7"]) }

test "a roll is told with both numbers, and whoever joined" {
  first = rolled(sample(), "w")
  expect roll(sample(), :west, first)
    == "You roll it west, into a drift 7 deep. Pushers: 2, needed: 2."
  expect roll(first, :north, rolled(first, "n"))
    == "Wren rolls it north, through 2 snow. Pushers: 3, needed: 2.\n"
      + "  Bo joins the push, with only one glove."
  expect roll(first, :south, rolled(first, "s"))
    == "Wren rolls it south, over bare ground. Pushers: 2, needed: 2."
}

test "the result says why the ball stopped, and who won" {
  expect result(rolled(sample(), "ww")).lines() == [
    "You lean on it together. It creaks, and stays where it is.",
    "It's nearer to your window. Your class wins!",
  ]
  expect result(rolled(sample(), "eswn".repeat(5))).lines() == [
    "The bell rings. One by one, the hands come away.",
    "It's nearer to Wren's window. Wren's class wins.",
  ]
}

test "a hint is one line, however many rolls it names" {
  expect hint(:rolls([:west])) == "A sure win lies west."
  expect hint(:rolls([:east, :west])) == "A sure win lies east or west."
  expect hint(:rolls([:east, :south, :west])) == "A sure win lies east, south or west."
  expect hint(:rolls([:north, :east, :south, :west]))
    == "A sure win lies north, east, south or west."
  expect hint(:turns_back(1)) == "There's no sure win from here. Your last was 1 turn back."
  expect hint(:turns_back(2)) == "There's no sure win from here. Your last was 2 turns back."
}

// Every line fits, and these options stand whole on one of them: after "use" if there's room, and
// otherwise alone on the next.
fn check_offered(told: Str, options: Str) {
  lines = told.lines()
  expect lines.all(line => line.size <= 80 and not line.ends_with(" "))

  at = lines.find_where(line => line.ends_with("{options}.")) else panic("the options aren't whole")
  if lines[at] == "{options}." {
    expect lines[at - 1].ends_with(", use")
    expect lines[at - 1].size + 1 + lines[at].size > 80
  } else {
    expect lines[at].ends_with(", use {options}.")
  }
}

// There's one of each width that a number can have, from 1 to 20 columns.
const yard_numbers: List<Int> = List.filled_by(19, zeros => Int(10).pow(zeros)) + [Int.min_value()]

test "offered options are whole and fit, with any yard number, bell, rolls and counts" (
  bell: Bell,
  directions: List<Direction>,
  hints: u32,
  take_backs: u32,
) {
  // The number is only printed, so one yard's game stands in for them all.
  var history = History.new(numbered(1, bell))
  for direction in directions {
    _ = history.roll(direction) catch _ { continue }
  }

  for number in yard_numbers {
    start = options_for(number, bell, [])
    check_offered(leaving(number, history), start)
    if win_it_alone(number, bell, Assists { hints, take_backs }) is some(challenge) {
      check_offered(challenge, start)
    }
  }

  if history.turns.is_empty() { return }
  rolls = history.rolls()
  sure_rolls = rolls[..last_sure_turn(history)]
  for number in yard_numbers {
    check_offered(leaving(number, history), options_for(number, bell, rolls))
    check_offered(another_try(number, history), options_for(number, bell, sure_rolls))
  }
}

test "an offer of 80 columns stays on its line, and one of 81 doesn't" {
  history = History.new(drawn([], bell: 10))
  expect leaving(99, history).ends_with(", use --yard 99 --bell 10.")
  expect leaving(100, history).ends_with(", use\n--yard 100 --bell 10.")
}
