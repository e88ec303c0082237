import ./game { Ground }
import ./plain_search { surely_wins }
import ./yard { Side }
import ./fixtures { drawn, rolled, six_bells }

fn check_against_model(game: Game) {
  chosen = plan(game) else return
  me = game.turn()
  next = game.after(chosen.direction) else panic("the rival's roll was refused")
  for depth in 1..=6 {
    // It takes the quickest win that there is, and never brings a loss nearer.
    expect surely_wins(next, me, depth - 1) == surely_wins(game, me, depth)
    expect surely_wins(next, me.other(), depth - 1) == surely_wins(game, me.other(), depth)
    expect can_force_win(game, depth) == surely_wins(game, me, depth)
    expect is_forced_to_lose(game, depth) == surely_wins(game, me.other(), depth)
  }

  expect (chosen.outlook == :winning) == surely_wins(game, me, 6)
  expect (chosen.outlook == :losing) == surely_wins(game, me.other(), 6)
}

test "it strands the ball on its own side when it can" {
  game = rolled(drawn(["", "", "0 0 5", "0 0 9"]), "w")
  expect plan(game) == Plan { direction: :south, outlook: :winning }
}

test "it rolls away from its window sooner than set up your win" {
  // South looks best, but then you'd strand the ball in the drift to the west of that.
  game = rolled(drawn(["", "", "0 0 5", "0 9 0"]), "w")
  expect plan(game, 1)?.direction == :south
  expect plan(game)?.direction != :south
}

// The lead that `side` can be sure of after `depth` more rolls, if the game lasts that long.
fn sure_lead(game: Game, side: Side, depth: Int) -> Int {
  if depth == 0 { return game.ball.lead(side) }

  leads = Direction.all
    .filter_map(direction => game.after(direction))
    .map(next => sure_lead(next, side, depth - 1))
  (if game.turn() == side { leads.max() } else { leads.min() }) else panic("the game ended")
}

test "with no end in sight, it plays for the best lead" {
  game = rolled(drawn([]), each("w", "n", "e", "s", "wsw", "wswsw", "nenes"))
  chosen = plan(game) else panic("the game goes on")
  next = game.after(chosen.direction) else panic("the rival's roll was refused")
  expect sure_lead(next, :rival, 5) == sure_lead(game, :rival, 6)
}

test "it sees that a tug of war would end with its back to the wall" {
  game = rolled(drawn([]), "w")
  expect plan(game, 2) == Plan { direction: :south, outlook: :unclear }
  expect plan(game) == Plan { direction: :north, outlook: :unclear }
  expect sure_lead(rolled(game, "s"), :rival, 5) < sure_lead(rolled(game, "n"), :rival, 5)
}

test "it sees a win that only an early bell gives" {
  expect plan(rolled(drawn([], bell: 10), "eswneswne"))?.outlook == :winning
  expect plan(rolled(drawn([], bell: 20), "eswneswne"))?.outlook == :unclear
}

test "it has no roll once the game is over" {
  expect plan(rolled(drawn(["", "", "0 9 5"]), "ww")) is none
}

test "it agrees with a plain search, in any yard" (ground: Ground, directions: List<Direction>) {
  var game = Game.new(ground)
  check_against_model(game)
  for direction in directions {
    game = game.after(direction) else continue
    check_against_model(game)
  }
}

test "it agrees with a plain search as the bell comes near" {
  var game = drawn([], each(six_bells))
  while plan(game) is some(chosen) {
    check_against_model(game)
    game.roll(chosen.direction)
  }

  expect game.ending() == :bell
}
