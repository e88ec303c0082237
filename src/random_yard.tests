import server/scenarios { run_command }
import ./fixtures { numbered }
import ./main { with_game }
import ./plain_players { winners_without_thinking }
import ./plain_search { surely_wins }
import ./sessions { lines_with }
import ./snowfall

type Draw = Int where 0 <= it < 9999
type FewDraws = List<Draw> where it.size <= 20

fn yard_in_title(output: Str) -> Int {
  (_, some(rest)) = output.cut_text("(yard ") else panic("the title has no number")
  rest.cut(')').0.to_int() else panic("the title has no number")
}

test "a random yard can be played again by its number" with scenarios {
  with_game(() => {
    first = run_command("", input: "w\n")
    expect run_command("--yard {yard_in_title(first.stdout)}", input: "w\n") == first
  })
}

test "a random yard is from 1 to 9999" with scenarios {
  // These are the first and the last yard that take thought. Those at either end are passed over.
  (easy, drawn, number) = each((0, 7, 8), (9998, 9981, 9982))
  with_game(() => {
    Random.below.answer_next(easy)
    Random.below.answer_next(drawn)
    expect run_command("").stdout.starts_with("THE LAST SNOW DAY (yard {number})\n")
    expect Random.below.calls.map(call => call.args.n) == [9999, 9999]
  })
}

test "a random yard isn't won by rolling west to the wall and then north" with scenarios {
  with_game(() => {
    for number in [1, 8] { Random.below.answer_next(number - 1) }
    run = run_command("", input: "w\nw\nw\nn\nn\n")
    expect run.exit_code == 0
    expect lines_with(run.stdout, "Your class wins!") == []
  })
}

test "no random yard is won without thinking ahead" (draws: List<Draw>) with scenarios {
  set_time_limit(120s)
  with_game(() => {
    for drawn in draws { Random.below.answer_next(drawn) }
    game = snowfall.new_game(yard_in_title(run_command("").stdout))
    expect not winners_without_thinking(game).has(:you)
  })
}

test "a random yard can be won with your bell, and takes thought with it" (
  draws: FewDraws,
  bell: Bell,
) with scenarios {
  set_time_limit(120s)
  with_game(() => {
    for drawn in draws { Random.below.answer_next(drawn) }
    run = run_command("--bell {bell}")
    expect run.exit_code == 0
    game = numbered(yard_in_title(run.stdout), bell)
    expect surely_wins(game, :you, bell)
    expect not winners_without_thinking(game).has(:you)
  })
}
