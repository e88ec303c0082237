// The command lines that are offered when you leave, lose, or win with help.
import server/scenarios { run_command }
import ./fixtures { drawn, numbered }
import ./game { Bell }
import ./hints { last_sure_turn }
import ./history { History }
import ./main { with_game }
import ./options { Bookmark }
import ./plain_search { surely_wins }
import ./sessions { Word, check_bell_is_refused, input_of, refereed, rolls_to_the_end }
import ./story { Assists, another_try, leaving, win_it_alone }
import ./yard { Direction }

fn options_for(yard_number: Int, bell: Bell, rolls: [Direction]) -> Text {
  Bookmark { yard_number, bell, rolls }.options()
}

// Each board that was printed, from the top of its map to its numbers' last line.
fn boards(output: Str) -> List<Text> {
  output.split_text("   YOUR WINDOW").list()[1..].map(rest => copy rest.cut_text("\n\n").0)
}

// Every line fits, and these options stand whole on one of them: after "use" if there's room, and
// otherwise alone on the next.
fn check_offered(told: Str, options: Str) {
  lines = told.lines()
  expect lines.all(line => line.size <= 80 and not line.ends_with(" "))

  at = lines.find_where(line => line.ends_with("{options}.")) else panic("the options aren't whole")
  if lines[at] == "{options}." {
    expect lines[at - 1].ends_with(", use")
    expect lines[at - 1].size + 1 + lines[at].size > 80
  } else {
    expect lines[at].ends_with(", use {options}.")
  }
}

// There's one of each width that a number can have, from 1 to 20 columns.
const yard_numbers: List<Int> = List.filled_by(19, zeros => Int(10).pow(zeros)) + [Int.min_value()]

expect options_for(1, 20, []) == "--yard 1"
expect options_for(-5, 20, [:north, :east, :south, :west]) == "--yard -5 --rolls nesw"
expect options_for(1, 18, []) == "--yard 1 --bell 18"
expect options_for(31, 10, [:west, :north]) == "--yard 31 --bell 10 --rolls wn"

test "a command line that's offered leads to the position that it speaks of" (
  yard_number: Int,
  typed: List<Word>,
  is_played_out: Bool,
  early_bell: Bell?,
) with scenarios {
  set_time_limit(120s)
  bell = early_bell else 20
  var input = input_of(typed)
  if is_played_out { input += rolls_to_the_end }
  with_game(() => {
    if not surely_wins(numbered(yard_number, bell), :you, bell) {
      check_bell_is_refused(yard_number, bell)
      return
    }

    output = refereed(yard_number, input, bell: bell)
    if output.contains("Your class wins!") { return }

    // After a loss it's the board on which that turn began, and otherwise the one that you left.
    var seen = boards(output)
    if output.cut_text("slipped away on your turn ").1 is some(rest) {
      turn = rest.cut(',').0.to_int() else panic("the turn has no number")
      seen.retain(board => board.ends_with("the bell: {bell + 2 - 2 * turn}."))
    }

    offered = output.split_text(", use").list().last() else panic("nothing was offered")
    resumed = run_command(offered.trim().trim_suffix("."))
    expect resumed.exit_code == 0
    expect boards(resumed.stdout) == seen.last_items(1)
  })
}

test "a win counts every hint, and every undo that took something back" with scenarios {
  (rolls, input, ending) = each(
    ("", "u\nw\nw\nw\nn\nn\n", "somebody else's yard."),
    ("wwwn", "n\n", "somebody else's yard."),
    ("wwwn", "hint\nhint\nn\n", "Hints: 2, take-backs: 0. To win it alone, use --yard 1."),
    ("wwwn", "u\nn\nn\n", "Hints: 0, take-backs: 1. To win it alone, use --yard 1."),
    (
      "n",
      "hint\nu\nu\nw\nhint\nu\nw\nw\nw\nn\nn\n",
      "Hints: 2, take-backs: 2. To win it alone, use --yard 1.",
    ),
  )
  with_game(() => {
    output = refereed(1, input, rolls: rolls)
    expect output.contains("Your class wins!")
    expect output.ends_with("{ending}\n")
  })
}

test "offered options are whole and fit, with any yard number, bell, rolls and counts" (
  bell: Bell,
  directions: List<Direction>,
  hints: u32,
  take_backs: u32,
) {
  // The number is only printed, so one yard's game stands in for them all.
  var history = History.new(numbered(1, bell))
  for direction in directions {
    _ = history.roll(direction) catch _ { continue }
  }

  for number in yard_numbers {
    here = Bookmark.of(number, history)
    start = options_for(number, bell, [])
    check_offered(leaving(here), start)
    if win_it_alone(here, Assists { hints, take_backs }) is some(challenge) {
      check_offered(challenge, start)
    }
  }

  if history.turns.is_empty() { return }
  rolls = history.your_rolls()
  sure_turn = last_sure_turn(history)
  for number in yard_numbers {
    here = Bookmark.of(number, history)
    check_offered(leaving(here), options_for(number, bell, rolls))
    check_offered(another_try(here, sure_turn), options_for(number, bell, rolls[..sure_turn]))
  }
}

test "an offer of 80 columns stays on its line, and one of 81 doesn't" {
  history = History.new(drawn([], bell: 10))
  expect leaving(Bookmark.of(99, history)).ends_with(", use --yard 99 --bell 10.")
  expect leaving(Bookmark.of(100, history)).ends_with(", use\n--yard 100 --bell 10.")
}

test "options that don't fit after the words go on the next line" with scenarios {
  goodbye = "You go in to warm your hands. To start this yard again, use"
  with_game(() => {
    expect refereed(4392, "", bell: 10).ends_with("\n{goodbye}\n--yard 4392 --bell 10.\n")
    expect refereed(1234567890123, "quit\n").ends_with("\n{goodbye}\n--yard 1234567890123.\n")
    expect refereed(127, "q\n", rolls: "ww", bell: 12).ends_with(
      "\n{goodbye}\n--yard 127 --bell 12.\n"
        + "To go on from here, use --yard 127 --bell 12 --rolls ww.\n"
    )
    expect refereed(-9223372036854775807, "", rolls: "enwenn", bell: 16).ends_with(
      "\nYour last sure win slipped away on your turn 6, when you rolled north.\n"
        + "To try again from there, use\n--yard -9223372036854775807 --bell 16 --rolls enwen.\n"
    )
    expect refereed(10000000000000000, "hint\nw\n", rolls: "ewww", bell: 10).ends_with(
      "\nHints: 1, take-backs: 0. To win it alone, use\n--yard 10000000000000000 --bell 10.\n"
    )
  })
}
