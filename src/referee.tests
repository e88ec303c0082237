// A model of the whole game, written from the rules. It knows only what the program printed, and
// calls none of its code.

data Spot { snow: Int, name: Text }

type Referee {
  spots: Map<(Int, Int), Spot>,
  path: List<(Int, Int)> = [(3, 2)],
  weight: Int = 1,
  pushers: Int = 2,
}

// Reads the squares off the first map.
fn first_map(lines: [Str]) -> Map<(Int, Int), Spot> {
  var spots = Map<(Int, Int), Spot>()
  top = lines.find_where(line => line.starts_with("  +-")) else panic("there's no map")
  for y in 0..5 {
    for x in 0..6 {
      cell = lines[top + 1 + 2 * y][4 + 9 * x..11 + 9 * x]
      snow = if (x, y) == (3, 2) { 0 } else { cell[1..2].to_int() else panic("no depth") }
      spots[(x, y)] = Spot { snow, name: cell[3..].trim() }
    }
  }

  spots
}

fn Referee.needed(self) -> Int {
  var needed = 0
  while needed * 5 < @weight { needed += 1 }
  needed
}

fn Referee.rolls(self) -> Int { @path.size - 1 }
fn Referee.is_over(self) -> Bool { @pushers < @needed() or @rolls() == 20 }
fn Referee.hands(self) -> Text { "Pushers: {@pushers}, needed: {@needed()}" }

// Returns the name of whoever joined, which is empty if nobody did.
fn Referee.roll(edit self, line: Str) -> Text {
  expect not @is_over()
  expect line.starts_with(if @rolls() % 2 == 0 { "You roll it " } else { "Wren rolls it " })

  (x, y) = @path[@rolls()]
  next = match line.words().get(3) else "" {
    "north," => (x, y - 1)
    "south," => (x, y + 1)
    "west," => (x - 1, y)
    "east," => (x + 1, y)
    else => panic("not a direction")
  }

  expect @rolls() == 0 or next != @path[@rolls() - 1]
  spot = copy (@spots.get(next) else panic("the ball left the yard"))
  @spots[next] = Spot { snow: 0, name: "" }
  @path.push(next)
  @weight += spot.snow
  if not spot.name.is_empty() { @pushers += 1 }
  expect line.ends_with("{@hands()}.")
  spot.name
}

// Fails the test unless the output is that of one whole, fair game.
pub fn check_game(output: Str) {
  lines = output.lines()
  var referee = Referee { spots: first_map(lines) }
  total = referee.spots.values().sum(spot => spot.snow) + 1

  for at, line in lines {
    expect line.size <= 80
    if line.starts_with("You roll it ") or line.starts_with("Wren rolls it ") {
      joined = referee.roll(line)
      if not joined.is_empty() { expect lines[at + 1].starts_with("  {joined} ") }
    } else if line.starts_with("Which way?") {
      expect not referee.is_over()
      expect line.contains("({referee.hands()})")
    } else if line.starts_with("Snow: ") {
      on_ground = referee.spots.values().sum(spot => spot.snow)
      expect line == "Snow: {on_ground} on the ground + {referee.weight} in the ball = {total}."
      expect lines[at - 1].starts_with("{referee.hands()}.")
    }
  }

  expect referee.is_over()
  expect output.contains("The bell rings.") == (referee.pushers >= referee.needed())

  (x, y) = referee.path[referee.rolls()]
  is_yours = x + y < (5 - x) + (4 - y)
  expect output.contains("Your class wins!") == is_yours
  expect output.contains("Wren's class wins.") == not is_yours
  expect output.contains("In April it's still there outside your window") == is_yours
}
