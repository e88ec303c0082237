// The Last Snow Day. Only this module reads or prints.
import cli
import io
import ./commands
import ./game { Game }
import ./rival
import ./snowfall
import ./story
import ./thaw
import ./view
import ./yard { Direction }

// A yard that's picked for you has a number that's short enough to remember.
const max_random_yard = 9999

// A board game in which two classes take turns rolling one snowball.
data Options {
  yard: Int?,  // play this yard, and not a random one
}

Options is cli.Cli { yard as "-y --yard NUMBER" }

fn main() -> u8 {
  options = cli.read<Options>("snowday") catch e { return cli.report(e) }
  yard_number = options.yard else random_yard()
  play(yard_number) catch e { return io.report(1, "snowday: {e}") }

  0
}

// About one yard in seven takes thought. The others can still be asked for by number.
fn random_yard() -> Int {
  claim 1 <= result <= 9999

  loop {
    number = 1 + Random.below(max_random_yard)
    if not snowfall.can_win_without_thinking(snowfall.new_game(number)) { return number }
  }
}

fn play(yard_number: Int) {
  var input = io.stdin(), game = snowfall.new_game(yard_number)
  Console.print(story.opening(yard_number))

  while game.ending() is none {
    match game.turn() {
      :you => if not your_turn(edit game, edit input) {
        Console.print(story.leaving(yard_number))
        return
      }
      :rival => rival_turn(edit game)
    }
  }

  Console.print("\n{view.map(game)}\n{view.numbers(game)}\n\n{story.result(game)}")
  Console.print("\n{thaw.tell(game)}")
  if game.winner() == :rival { Console.print("\n{story.another_try(yard_number)}") }
}

spec fn is_one_roll(before: Game, after: Game) -> Bool {
  any direction: Direction { before.after(direction) == after }
}

// Asks until you make a roll. Returns false if you quit, or the input ends.
fn your_turn(edit game: Game, edit input: io.Reader) -> Bool {
  proved require game.turn() == :you and game.ending() is none
  claim if succeeds and result { is_one_roll(old game, game) } else { game == old game }

  // You're never asked for a roll without both numbers in front of you.
  claim before io.Reader.read_line(_) {
    last Console.print(line) returned _ and line == view.prompt(old game)
  }

  Console.print("\n{view.board(game)}")
  before = game
  loop {
    Console.print(view.prompt(game))
    line = input.read_line() else return false
    match commands.parse(line) {
      some(:roll(direction)) => {
        game.roll(direction) catch reason {
          Console.print(story.refusal(reason))
          continue
        }

        Console.print("\n{story.roll(before, direction, game)}")
        return true
      }
      some(:help) => Console.print("\n{story.rules()}\n\n{view.board(game)}")
      some(:quit) => return false
      none => Console.print(story.what_to_type)
    }
  }
}

fn rival_turn(edit game: Game) {
  proved require game.turn() == :rival and game.ending() is none
  claim is_one_roll(old game, game)

  // The rival misses no win and no trap that's within six rolls, this one included.
  claim rival.can_win(game, :rival, 5) == rival.can_win(old game, :rival, 6)
  claim rival.can_win(game, :you, 5) == rival.can_win(old game, :you, 6)

  plan = rival.plan(game) else panic("there's a roll to make until the game is over")
  next = game.after(plan.direction) else panic("a planned roll is never refused")
  Console.print(story.roll(game, plan.direction, next))
  game = next
  if game.ending() is none and story.rival_mood(plan.outlook) is some(mood) { Console.print(mood) }
}
