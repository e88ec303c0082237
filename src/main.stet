// The Last Snow Day. Only this module reads or prints.
import cli
import io
import ./commands
import ./game { Game }
import ./hints
import ./history { History, after_turn }
import ./options { Bookmark, Options }
import ./story { Assists }
import ./thaw
import ./view
import ./yard { Direction }

fn main() -> u8 {
  (yard_number, history) = cli.read<Options>("snowday").set_up() catch e { return cli.report(e) }
  play(yard_number, history) catch e { return io.report(1, "snowday: {e}") }

  0
}

fn play(yard_number: Int, take history: History) {
  // You're never given a game that can't be won, whatever the bell.
  proved require hints.is_sure_win(history.opening)

  var input = io.stdin(), assists = Assists {}
  Console.print(story.introduction(yard_number))
  for turn in history.turns { Console.print("\n{story.turn(turn)}") }

  while history.game.ending() is none {
    if not your_turn(edit history, edit assists, edit input) {
      Console.print(story.leaving(Bookmark.of(yard_number, history)))
      return
    }
  }

  game = history.game
  Console.print("\n{view.map(game)}\n{view.numbers(game)}\n\n{story.result(game)}")
  Console.print("\n{thaw.tell(game)}")

  end = Bookmark.of(yard_number, history)
  if game.winner() == :rival {
    Console.print("\n{story.another_try(end, hints.last_sure_turn(history))}")
  } else if story.win_it_alone(end, assists) is some(challenge) {
    Console.print("\n{challenge}")
  }
}

spec fn is_one_turn(before: Game, after: Game) -> Bool {
  any direction: Direction { after_turn(before, direction) == after }
}

spec fn is_one_take_back(before: History, after: History) -> Bool {
  before.turns.last() is some(turn)
    and after.turns + [turn] == before.turns
    and after.game == turn.before
}

// Asks until you make a roll or take one back. Returns false if you quit, or the input ends.
fn your_turn(edit history: History, edit assists: Assists, edit input: io.Reader) -> Bool {
  proved require history.game.turn() == :you and history.game.ending() is none
  claim if succeeds and result {
    is_one_turn(old history.game, history.game) or is_one_take_back(old history, history)
  } else {
    history == old history
  }

  // You're never asked for a roll without both numbers in front of you.
  claim before io.Reader.read_line(_) {
    last Console.print(line) returned _ and line == view.prompt(old history.game)
  }

  Console.print("\n{view.board(history.game)}")
  loop {
    invariant history == old history

    Console.print(view.prompt(history.game))
    line = input.read_line() else return false
    match commands.parse(line) {
      some(:roll(direction)) => {
        turn = history.roll(direction) catch reason {
          Console.print(story.refusal(reason))
          continue
        }

        Console.print("\n{story.turn(turn)}")
        return true
      }
      some(:hint) => {
        assists.hints += 1
        Console.print(story.hint(hints.hint(history)))
      }
      some(:undo) => {
        turn = history.take_back() else {
          Console.print(story.nothing_to_take_back)
          continue
        }

        assists.take_backs += 1
        Console.print("\n{story.take_back(turn)}")
        return true
      }
      some(:help) => Console.print("\n{story.rules()}\n\n{view.board(history.game)}")
      some(:quit) => return false
      none => Console.print(story.what_to_type)
    }
  }
}
