// The tests of --bell are in bells.tests, and those of bookmarks are in offers.tests.
import server/scenarios { run_command }
import ./main { with_game }
import ./sessions { check_wrong_option, lines_with, refereed, rolls_to_the_end }

test "--help lists --bell, and fits in 80 columns" with scenarios {
  with_game(() => {
    help = run_command("--help").stdout
    expect help.contains("-b, --bell N")
    expect help.lines().all(line => line.size <= 80)
  })
}

test "a yard has to be a number" with scenarios {
  with_game(() => check_wrong_option("--yard big", "--yard has to be an integer"))
}

expect parse_rolls(each("nesw", "NESW")) == [Direction.north, :east, :south, :west]
expect parse_rolls("") == []
expect parse_rolls(each("wu", "w w", " w", "w.", "west!", "north", "é")) is none

test "--rolls makes your first rolls, which can be taken back" with scenarios {
  with_game(() => {
    output = refereed(1, "u\nu\nu\nu\nu\n{rolls_to_the_end}", rolls: "wWwN")
    expect lines_with(output, "You take back").size == 4
    expect lines_with(output, "There's nothing to take back.").size == 1
    expect run_command("-y 1 -r wwwn") == run_command("--yard 1 --rolls WWWN")
  })
}

test "--rolls can play a game to its end" with scenarios {
  (rolls, verdict) =
    each(("wwwnn", "Your class wins!"), ("sw", "Wren's class wins."), ("we", "Wren's class wins."))
  with_game(() => {
    output = refereed(1, "", rolls: rolls)
    expect output.contains(verdict)
    expect not output.contains("Which way?")
  })
}

test "--rolls with no letters is the same as no option" with scenarios {
  with_game(() => {
    expected = run_command("--yard 8", input: "w\n")
    expect run_command("--yard 8 --rolls=", input: "w\n") == expected
    Random.below.answer_next(7)
    expect run_command("--rolls=", input: "w\n") == expected
  })
}

test "a wrong --rolls prints only its message" with scenarios {
  (options, message) = each(
    ("--rolls w", "--rolls needs --yard"),
    ("--yard 1 -r wu", "--rolls takes only the letters n, e, s and w"),
    ("--yard 11 --bell 10 --rolls x", "--rolls takes only the letters n, e, s and w"),
    ("--yard 1 --rolls wn", "--rolls has a roll that goes straight back"),
    ("--yard 1 --rolls wws", "--rolls has a roll into a wall"),
    ("--yard 1 --rolls wwwnnn", "--rolls has a roll after the end of the game"),
    ("--yard 1 --rolls wen", "--rolls has a roll after the end of the game"),
    ("--yard 16 --bell 10 --rolls eswnsw", "--rolls has a roll after the end of the game"),
  )
  with_game(() => check_wrong_option(options, message))
}
