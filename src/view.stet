// The map and the numbers that you steer by, as plain text.
import ./children { rival_name }
import ./game { Game, snow_per_pusher }
import ./yard { Direction, Row, Side, Square, height, width }

const cell_width = 9
const window = "[_|_]"

// All that's printed before you're asked for a roll.
pub fn board(game: Game) -> Text { "{map(game)}\n{numbers(game)}\n\n{choices(game)}" }

pub fn prompt(game: Game) -> Text { "Which way? ({hands(game)})" }

pub fn hands(game: Game) -> Text { "Pushers: {game.pushers()}, needed: {game.pushers_needed()}" }

pub fn whose(side: Side) -> Text {
  match side {
    :you => "your"
    :rival => "{rival_name}'s"
  }
}

pub fn map(game: Game) -> Text {
  wall = "-".repeat(width * cell_width - window.size - 1)
  var lines: List<Text> = ["   YOUR WINDOW", "  +-{window}{wall}+"]
  for row in 0..height {
    lines.push("  |{squares_in(game, row)}|")
    if row + 1 < height { lines.push("  |{gap_below(row)}|") }
  }

  lines.push("  +{wall}{window}-+")
  lines.push("{whose(:rival)} window".upper_ascii().pad_start(width * cell_width + 3))

  for index, line in ["    N", "  W + E", "    S"] { lines[2 + index] += line }
  lines.join("\n")
}

// A dotted line runs between the squares that are nearer to one window and those nearer the other.
fn is_divided(square: Square, direction: Direction) -> Bool {
  square.neighbor(direction) is some(next) and next.nearer_window() != square.nearer_window()
}

fn squares_in(game: Game, row: Row) -> Text {
  var line = ""
  for column in 0..width {
    square = Square { column, row }
    line += " {contents(game, square)}".pad_end(cell_width - 1)
    line += if is_divided(square, :east) { ":" } else { " " }
  }

  line
}

fn gap_below(row: Row) -> Text {
  var line = ""
  for column in 0..width {
    line += if is_divided(Square { column, row }, :south) {
      ". . . . :"
    } else {
      " ".repeat(cell_width)
    }
  }

  line
}

fn contents(game: Game, square: Square) -> Text {
  if square == game.ball { return "(@)" }
  if square == game.came_from and game.ending() is none { return "ooo" }

  patch = game.patch(square)
  snow: Text = match patch.cover() {
    :bare => " _ "
    :snow => " {patch.snow} "
    :drift => "^{patch.snow}^"
  }

  if patch.child is some(child) { snow + child.first_name() } else { snow }
}

pub fn numbers(game: Game) -> Text {
  claim result.ends_with("Rolls until the bell: {game.bell - game.roll_count}.")

  strength = game.pushers() * snow_per_pusher
  yours = game.ball.steps_to(Side.you.window())
  theirs = game.ball.steps_to(Side.rival.window())
  rolls_left = game.rolls_left()
  """
    {hands(game)}. The ball weighs {game.weight}, and they can move {strength}.
    Snow: {game.snow_on_ground()} on the ground + {game.weight} in the ball = {game.snowfall}.
    Steps to your window: {yours}, to {whose(:rival)}: {theirs}. Rolls until the bell: {rolls_left}.
    """
}

// Does the arithmetic for each roll that's allowed, so that you only have to think ahead.
fn choices(game: Game) -> Text {
  var lines = List<Text>()
  for direction in Direction.all {
    next = game.after(direction) else continue
    patch = game.patch(next.ball)
    var gathered = "+{patch.snow} snow"
    if patch.child is some(child) { gathered += ", {child.first_name()}" }

    outcome = if next.winner() is some(side) { "  ENDS at {whose(side)} window" } else { "" }
    label = "{direction.name[..1]}  {direction.name}"
    lines.push("  {label.pad_end(10)}{gathered.pad_end(15)}{hands(next)}{outcome}")
  }

  lines.join("\n")
}
