// These tests run the real main on a simulated machine.
import server/scenarios { becomes_true, run_command, start_command }
import ./fixtures { numbered, played_perfectly }
import ./plain_search { surely_wins }
import ./sessions {
  FewWords, Word, check_bell_is_refused, input_of, lines_with, refereed, rolls_to_the_end,
}

// Only this file can name main, so the tests of other subjects import this from here.
pub fn with_game(scene: fn()) { scenarios.run(main, autostart: false, scene) }

test "a careless roll lets the rival strand the ball" with scenarios {
  with_game(() => {
    run = run_command("--yard 1", input: "w\ne\n")
    expect (run.exit_code, run.stderr) == (0, "")
    expect lines_with(run.stdout, ". Pushers") == [
      "You roll it west, through 2 snow. Pushers: 2, needed: 1.",
      "Wren rolls it south, through 1 snow. Pushers: 2, needed: 1.",
      "You roll it east, through 1 snow. Pushers: 2, needed: 1.",
      "Wren rolls it south, into a drift 7 deep. Pushers: 2, needed: 3.",
    ]
    expect run.stdout.contains("It's nearer to Wren's window. Wren's class wins.")
    expect run.stdout.contains("In April it's still there outside Wren's window")
    expect run.stdout.ends_with(
      "\n\nYour last sure win slipped away on your turn 2, when you rolled east.\n"
        + "To try again from there, use --yard 1 --rolls w.\n"
    )
  })
}

test "a line that isn't a roll costs no turn, and the numbers are shown again" with scenarios {
  with_game(() => {
    run = run_command("--yard 1", input: "w\nn\n\nsledge\nhelp\nq\nw\n")
    expect lines_with(run.stdout, "You roll it").size == 1
    expect lines_with(run.stdout, "It can't go straight back").size == 1
    expect lines_with(run.stdout, "take turns to roll it").size == 2
    expect lines_with(run.stdout, "Which way? (Pushers: 2, needed: 1)").size == 6
  })
}

test "quitting, or the end of the input, leaves with no winner" with scenarios {
  with_game(() => {
    for (input, way_back) in [
      ("", ""),
      ("quit\n", ""),
      ("w", "To go on from here, use --yard 7 --rolls w.\n"),
    ] {
      run = run_command("-y 7", input: input)
      expect run.exit_code == 0
      expect run.stdout.ends_with("To start this yard again, use --yard 7.\n{way_back}")
      expect not run.stdout.contains("class wins")
    }
  })
}

test "it answers each line as it's typed" with scenarios {
  with_game(() => {
    process = start_command("--yard 1")
    expect becomes_true(1s, () => process.stdout().count("Which way?") == 1)
    process.type_text("w\n")
    expect becomes_true(1s, () => process.stdout().count("Which way?") == 2)
    process.type_text("q\n")
    expect process.wait_for_exit(1s) == 0
  })
}

// Types these words, and then rolls until the game is over.
fn check_played_out(yard_number: Int, bell: Bell, typed: [Word]) {
  expect refereed(yard_number, input_of(typed) + rolls_to_the_end, bell: bell).contains("In April")
}

test "the referee accepts any game" (yard_number: Int, typed: List<Word>) with scenarios {
  set_time_limit(120s)
  with_game(() => check_played_out(yard_number, 20, typed))
}

test "any bell gives a game that the referee accepts, or is refused for having no sure win" (
  yard_number: Int,
  bell: Bell,
  typed: FewWords,
) with scenarios {
  set_time_limit(120s)
  with_game(() => {
    if surely_wins(numbered(yard_number, bell), :you, bell) {
      check_played_out(yard_number, bell, typed)
    } else {
      check_bell_is_refused(yard_number, bell)
    }
  })
}

// Each board that was printed, from the top of its map to its numbers' last line.
fn boards(output: Str) -> List<Text> {
  output.split_text("   YOUR WINDOW").list()[1..].map(rest => copy rest.cut_text("\n\n").0)
}

test "a command line that's offered leads to the position that it speaks of" (
  yard_number: Int,
  typed: List<Word>,
  is_played_out: Bool,
  early_bell: Bell?,
) with scenarios {
  set_time_limit(120s)
  bell = early_bell else 20
  var input = input_of(typed)
  if is_played_out { input += rolls_to_the_end }
  with_game(() => {
    if not surely_wins(numbered(yard_number, bell), :you, bell) {
      check_bell_is_refused(yard_number, bell)
      return
    }

    output = refereed(yard_number, input, bell: bell)
    if output.contains("Your class wins!") { return }

    // After a loss it's the board on which that turn began, and otherwise the one that you left.
    var seen = boards(output)
    if output.cut_text("slipped away on your turn ").1 is some(rest) {
      turn = rest.cut(',').0.to_int() else panic("the turn has no number")
      seen.retain(board => board.ends_with("the bell: {bell + 2 - 2 * turn}."))
    }

    offered = output.split_text(", use").list().last() else panic("nothing was offered")
    resumed = run_command(offered.trim().trim_suffix("."))
    expect resumed.exit_code == 0
    expect boards(resumed.stdout) == seen.last_items(1)
  })
}

test "a game can be taken back to its start, and no further" with scenarios {
  with_game(() => {
    output = refereed(551, "w\nw\nn\nu\nu\nu\nu\n{rolls_to_the_end}")
    expect lines_with(output, "take back") == [
      "You take back your roll north, and Wren's roll east.",
      "You take back your roll west, and Wren's roll north.",
      "You take back your roll west, and Wren's roll south.",
      "There's nothing to take back.",
    ]
  })
}

test "a hint costs no turn, and its count of take-backs leads to a sure win" with scenarios {
  with_game(() => {
    output = refereed(551, "w\nw\nn\nhint\nu\nu\nhint\n{rolls_to_the_end}")
    expect lines_with(output, "sure win")[..2]
      == ["There's no sure win from here. Your last was 2 turns back.", "A sure win lies south."]
  })
}

test "a finished game stays finished" with scenarios {
  // Your roll ends the first game, and Wren's ends the second.
  rolls = each("s\nw\n", "w\ne\n")
  with_game(() => { expect refereed(1, "{rolls}undo\n") == refereed(1, rolls) })
}

test "the referee accepts a game that you win" with scenarios {
  yard_number = each(1..=20)
  (_, your_rolls) = played_perfectly(snowfall.new_game(yard_number))
  input = your_rolls.map(direction => "{direction.name}\n").join("")
  with_game(() => {
    output = refereed(yard_number, input)
    expect output.contains("frowns")
    expect output.contains("Your class wins!")
    expect not output.contains("slipped away")
  })
}

test "the referee accepts games that you lose, by weight and by the bell" with scenarios {
  with_game(() => {
    var output = ""
    for yard_number in 1..=12 {
      output += refereed(yard_number, "e\ne\ne\n{rolls_to_the_end}")
    }

    for words in ["ENDS at Wren's", "a wall that way", "smile", "It creaks", "The bell rings"] {
      expect output.contains(words)
    }
  })
}

test "a win counts every hint, and every undo that took something back" with scenarios {
  (rolls, input, ending) = each(
    ("", "u\nw\nw\nw\nn\nn\n", "somebody else's yard."),
    ("wwwn", "n\n", "somebody else's yard."),
    ("wwwn", "hint\nhint\nn\n", "Hints: 2, take-backs: 0. To win it alone, use --yard 1."),
    ("wwwn", "u\nn\nn\n", "Hints: 0, take-backs: 1. To win it alone, use --yard 1."),
    (
      "n",
      "hint\nu\nu\nw\nhint\nu\nw\nw\nw\nn\nn\n",
      "Hints: 2, take-backs: 2. To win it alone, use --yard 1.",
    ),
  )
  with_game(() => {
    output = refereed(1, input, rolls: rolls)
    expect output.contains("Your class wins!")
    expect output.ends_with("{ending}\n")
  })
}

test "options that don't fit after the words go on the next line" with scenarios {
  leaving = "You go in to warm your hands. To start this yard again, use"
  with_game(() => {
    expect refereed(4392, "", bell: 10).ends_with("\n{leaving}\n--yard 4392 --bell 10.\n")
    expect refereed(1234567890123, "quit\n").ends_with("\n{leaving}\n--yard 1234567890123.\n")
    expect refereed(127, "q\n", rolls: "ww", bell: 12).ends_with(
      "\n{leaving}\n--yard 127 --bell 12.\n"
        + "To go on from here, use --yard 127 --bell 12 --rolls ww.\n"
    )
    expect refereed(-9223372036854775807, "", rolls: "enwenn", bell: 16).ends_with(
      "\nYour last sure win slipped away on your turn 6, when you rolled north.\n"
        + "To try again from there, use\n--yard -9223372036854775807 --bell 16 --rolls enwen.\n"
    )
    expect refereed(10000000000000000, "hint\nw\n", rolls: "ewww", bell: 10).ends_with(
      "\nHints: 1, take-backs: 0. To win it alone, use\n--yard 10000000000000000 --bell 10.\n"
    )
  })
}
