import server/scenarios { run_command }
import ./fixtures { six_bells }
import ./main { with_game }
import ./plain_search { surely_wins }
import ./sessions { FewWords, check_wrong_option, input_of, lines_with, refereed }

test "an early bell keeps the map, and is refused exactly if the yard can't be won" (number: Int) {
  set_time_limit(120s)
  ground = new_game(number).ground
  playable = six_bells.filter(bell => surely_wins(Game.new(ground, bell), :you, 20))
  expect playable_bells(number) == playable
  for bell in six_bells {
    game = Game.new(ground, bell)
    expect new_game_with_bell(number, bell) == if playable.has(bell) { game } else { none }
  }
}

test "a yard may be lost with one bell, and won with an earlier and a later one" {
  (number, allowed) = each((1, "10 12 14 16 18 20"), (11, "20"), (-8, "10 16 18 20"))
  expect six_bells
      .filter(bell => new_game_with_bell(number, bell) is not none)
      .map(bell => "{bell}")
      .join(" ")
    == allowed
}

test "--bell rings it early, and an offered command line keeps it" with scenarios {
  bell = each(10, 12, 14, 16, 18)
  with_game(() => {
    output = refereed(31, "w\nn\n", bell: bell)
    expect lines_with(output, "Rolls until the bell: {bell}.").size == 1
    expect output.ends_with("To go on from here, use --yard 31 --bell {bell} --rolls wn.\n")
    expect run_command("-b {bell} -y 31", input: "w\nn\n").stdout == output
  })
}

test "--bell 20 is the same as no option" (yard_number: Int, typed: FewWords) with scenarios {
  set_time_limit(120s)
  input = input_of(typed)
  with_game(() => {
    expect run_command("--yard {yard_number} --bell 20", input: input)
      == run_command("--yard {yard_number}", input: input)
  })
}

test "a wrong --bell prints only its message" with scenarios {
  not_a_bell = "--bell: choose 10, 12, 14, 16, 18 or 20"
  (options, message) = each(
    ("--yard 31 --bell 11", not_a_bell),
    ("--bell 22", not_a_bell),
    ("-b 8", not_a_bell),
    ("-b 0", not_a_bell),
    ("-b -10", not_a_bell),
    ("-b soon", "--bell has to be an integer"),
    ("--yard 11 -b 10", "--bell 10 has no sure win here: try 20"),
    ("--yard 146 --bell 10", "--bell 10 has no sure win here: try 18 or 20"),
    ("--yard 12 --bell 16", "--bell 16 has no sure win here: try 14, 18 or 20"),
    ("--yard 249 --bell 18", "--bell 18 has no sure win here: try 10, 12, 14, 16 or 20"),
    ("-y -8 -b 12 -r w", "--bell 12 has no sure win here: try 10, 16, 18 or 20"),
    ("-y -8 -b 12 -r ns", "--bell 12 has no sure win here: try 10, 16, 18 or 20"),
    ("-y -8 -b 12 -r x", "--rolls takes only the letters n, e, s and w"),
  )
  with_game(() => check_wrong_option(options, message))
}
