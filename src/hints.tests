import server/scenarios
import ./bells
import ./fixtures { six_bells }
import ./game { Bell }
import ./main { with_game }
import ./plain_search { surely_wins }
import ./sessions { lines_with, refereed, rolls_to_the_end }

fn played(yard_number: Int, rolls: [Direction], bell: Bell = 20) -> History {
  opening = bells.new_game_with_bell(yard_number, bell) else panic("it has no sure win")
  History.replay(opening, rolls)
}

test "a hint names the rolls that keep a sure win, or how far back the last one was" {
  expect hint(played(272, [])) == :rolls([:east, :south, :west])
  expect hint(played(551, [:west])) == :rolls([:south])
  expect hint(played(551, [:west, :west])) == :turns_back(1)
  expect hint(played(551, [:west, :west, :north])) == :turns_back(2)
}

test "a hint looks as far as this game's bell" {
  expect hint(played(31, [:west, :north], bell: 10)) == :rolls([:east, :south])
  expect hint(played(31, [:west, :north], bell: 20)) != :rolls([:east, :south])
}

test "a sure win that was lost comes back when the rival slips" {
  expect not surely_wins(played(1546, [:south]).game, :you, 20)
  expect surely_wins(played(1546, [:south, :east]).game, :you, 20)

  expect hint(played(1546, [:south])) == :turns_back(1)
  expect hint(played(1546, [:south, :east])) == :rolls([:west])
  expect hint(played(1546, [:south, :east, :west, :west])) == :turns_back(1)
  expect last_sure_turn(played(1546, [:south, :east, :west, :west, :west])) == 3
}

test "a hint agrees with a plain search" (yard_number: Int, directions: List<Direction>) {
  var history = played(yard_number, [])
  for direction in directions {
    _ = history.roll(direction) catch _ { continue }
    if history.game.ending() is not none { return }

    sure = Direction.all.filter(
      way => history.game.after(way) is some(next) and surely_wins(next, :you, 20)
    )
    var back = copy history, count = 0
    while not surely_wins(back.game, :you, 20) {
      expect back.take_back() is not none
      count += 1
    }

    expect hint(history) == if sure.is_empty() { :turns_back(count) } else { :rolls(sure) }
  }
}

fn wins_by_every_hint(history: History) -> Bool {
  if history.game.winner() is some(side) { return side == :you }
  :rolls(named) = hint(history) else return false
  named.all(direction => {
    var next = copy history
    _ = next.roll(direction) catch _ { panic("a hint was refused") }
    wins_by_every_hint(next)
  })
}

test "following hints from the start wins, whichever named roll you take" {
  expect wins_by_every_hint(played(each(1..=20), []))
}

test "following hints wins with any bell that's allowed" {
  opening = bells.new_game_with_bell(each(9..=20), each(six_bells)) else return
  expect wins_by_every_hint(History.new(opening))
}

test "a hint costs no turn, and its count of take-backs leads to a sure win" with scenarios {
  with_game(() => {
    output = refereed(551, "w\nw\nn\nhint\nu\nu\nhint\n{rolls_to_the_end}")
    expect lines_with(output, "sure win")[..2]
      == ["There's no sure win from here. Your last was 2 turns back.", "A sure win lies south."]
  })
}
