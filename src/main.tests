// The prompt, and whole games. These tests run the real main on a simulated machine.
import server/scenarios { becomes_true, run_command, start_command }
import ./fixtures { numbered, played_perfectly }
import ./game { Bell }
import ./plain_search { surely_wins }
import ./sessions {
  FewWords, Word, check_bell_is_refused, input_of, lines_with, refereed, rolls_to_the_end,
}
import ./snowfall

// Only this file can name main, so the tests of other subjects import this from here.
pub fn with_game(scene: fn()) { scenarios.run(main, autostart: false, scene) }

// Types these words, and then rolls until the game is over.
fn check_played_out(yard_number: Int, bell: Bell, typed: [Word]) {
  expect refereed(yard_number, input_of(typed) + rolls_to_the_end, bell: bell).contains("In April")
}

test "a careless roll lets the rival strand the ball" with scenarios {
  with_game(() => {
    run = run_command("--yard 1", input: "w\ne\n")
    expect (run.exit_code, run.stderr) == (0, "")
    expect lines_with(run.stdout, ". Pushers") == [
      "You roll it west, through 2 snow. Pushers: 2, needed: 1.",
      "Wren rolls it south, through 1 snow. Pushers: 2, needed: 1.",
      "You roll it east, through 1 snow. Pushers: 2, needed: 1.",
      "Wren rolls it south, into a drift 7 deep. Pushers: 2, needed: 3.",
    ]
    expect run.stdout.contains("It's nearer to Wren's window. Wren's class wins.")
    expect run.stdout.contains("In April it's still there outside Wren's window")
    expect run.stdout.ends_with(
      "\n\nYour last sure win slipped away on your turn 2, when you rolled east.\n"
        + "To try again from there, use --yard 1 --rolls w.\n"
    )
  })
}

test "a line that isn't a roll costs no turn, and the numbers are shown again" with scenarios {
  with_game(() => {
    run = run_command("--yard 1", input: "w\nn\n\nsledge\nhelp\nq\nw\n")
    expect lines_with(run.stdout, "You roll it").size == 1
    expect lines_with(run.stdout, "It can't go straight back").size == 1
    expect lines_with(run.stdout, "take turns to roll it").size == 2
    expect lines_with(run.stdout, "Which way? (Pushers: 2, needed: 1)").size == 6
  })
}

test "a direction may be a word, in any case and with any line ending" with scenarios {
  with_game(() => {
    run = run_command("--yard 1", input: "  LEFT \nWest\r\nleft\nup\nnorth")
    expect (run.exit_code, run.stderr) == (0, "")
    expect run.stdout == refereed(1, "w\nw\nw\nn\nn\n")
    expect run.stdout.contains("Your class wins!")
  })
}

test "quitting, or the end of the input, leaves with no winner" with scenarios {
  with_game(() => {
    for (input, way_back) in [
      ("", ""),
      ("quit\n", ""),
      ("w", "To go on from here, use --yard 7 --rolls w.\n"),
    ] {
      run = run_command("-y 7", input: input)
      expect run.exit_code == 0
      expect run.stdout.ends_with("To start this yard again, use --yard 7.\n{way_back}")
      expect not run.stdout.contains("class wins")
    }
  })
}

test "it answers each line as it's typed" with scenarios {
  with_game(() => {
    process = start_command("--yard 1")
    expect becomes_true(1s, () => process.stdout().count("Which way?") == 1)
    process.type_text("w\n")
    expect becomes_true(1s, () => process.stdout().count("Which way?") == 2)
    process.type_text("q\n")
    expect process.wait_for_exit(1s) == 0
  })
}

test "the referee accepts any game" (yard_number: Int, typed: List<Word>) with scenarios {
  set_time_limit(120s)
  with_game(() => check_played_out(yard_number, 20, typed))
}

test "any bell gives a game that the referee accepts, or is refused for having no sure win" (
  yard_number: Int,
  bell: Bell,
  typed: FewWords,
) with scenarios {
  set_time_limit(120s)
  with_game(() => {
    if surely_wins(numbered(yard_number, bell), :you, bell) {
      check_played_out(yard_number, bell, typed)
    } else {
      check_bell_is_refused(yard_number, bell)
    }
  })
}

test "the referee accepts a game that you win" with scenarios {
  yard_number = each(1..=20)
  (_, your_rolls) = played_perfectly(snowfall.new_game(yard_number))
  input = your_rolls.map(direction => "{direction.name}\n").join("")
  with_game(() => {
    output = refereed(yard_number, input)
    expect output.contains("frowns")
    expect output.contains("Your class wins!")
    expect not output.contains("slipped away")
  })
}

test "the referee accepts games that you lose, by weight and by the bell" with scenarios {
  with_game(() => {
    var output = ""
    for yard_number in 1..=12 {
      output += refereed(yard_number, "e\ne\ne\n{rolls_to_the_end}")
    }

    for words in ["ENDS at Wren's", "a wall that way", "smile", "It creaks", "The bell rings"] {
      expect output.contains(words)
    }
  })
}
