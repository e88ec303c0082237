// What you can type at the prompt, or after --rolls.
import ./game { Bell, usual_bell }
import ./yard { Direction }

pub type Command = roll(Direction) | hint | undo | help | quit

// Returns none for anything that isn't a command. Case and surrounding spaces don't matter.
pub fn parse(line: [u8]) -> Command? {
  word = try line.utf8()
  from_word(word.trim().lower_ascii())
}

table from_word(word: Str) -> Command? {
  "n" or "north" or "up"   => :roll(:north)
  "e" or "east" or "right" => :roll(:east)
  "s" or "south" or "down" => :roll(:south)
  "w" or "west" or "left"  => :roll(:west)
  "hint"                   => :hint
  "u" or "undo"            => :undo
  "h" or "help" or "?"     => :help
  "q" or "quit"            => :quit
  else                     => none
}

// Reads one roll from each of the letters n, e, s and w, in either case. Returns none for any
// other.
pub fn parse_rolls(letters: [u8]) -> List<Direction>? {
  claim (result is none) == letters.any(letter => from_letter(letter) is none)
  claim if result is some(rolls) {
    rolls.size == letters.size
      and every at in 0..rolls.size { from_letter(letters[at]) == rolls[at] }
  }

  var rolls = List<Direction>()
  for letter in letters { rolls.push(try from_letter(letter)) }
  rolls
}

// The options that start this yard with this bell, and make these rolls.
pub fn options_for(yard_number: Int, bell: Bell, rolls: [Direction]) -> Text {
  var options = "--yard {yard_number}"
  if bell != usual_bell { options += " --bell {bell}" }
  if not rolls.is_empty() { options += " --rolls {letters_for(rolls)}" }
  options
}

fn letters_for(rolls: [Direction]) -> Text {
  claim parse_rolls(result) == rolls

  var letters = ""
  for direction in rolls { letters += direction.name[..1] }
  letters
}

table from_letter(letter: u8) -> Direction? {
  'n' or 'N' => :north
  'e' or 'E' => :east
  's' or 'S' => :south
  'w' or 'W' => :west
  else       => none
}

test "a direction is read by its name or its first letter" {
  direction = each(Direction.all)
  expect parse(direction.name) == :roll(direction)
  expect parse(direction.name[..1]) == :roll(direction)
}

test "an arrow's name rolls the way that it points on the map" {
  (word, direction) = each(
    ("up", Direction.north),
    ("down", Direction.south),
    ("left", Direction.west),
    ("right", Direction.east),
  )
  expect parse(word) == :roll(direction)
  expect parse(word.upper_ascii()) == :roll(direction)
}

expect parse(each("hint", "HINT")) == :hint
expect parse(each("u", "U", "undo", "Undo")) == :undo
expect parse(each("h", "help", "HELP", "?")) == :help
expect parse(each("q", "quit", "Quit")) == :quit
expect parse("  Left\t") == :roll(:west)
expect parse("Q") == :quit
expect parse("") is none
expect parse("nn") is none
expect parse([0xff, 'n']) is none

expect parse_rolls(each("nesw", "NESW")) == [Direction.north, :east, :south, :west]
expect parse_rolls("") == []
expect parse_rolls(each("wu", "w w", " w", "w.", "west!", "north", "é")) is none

expect options_for(1, 20, []) == "--yard 1"
expect options_for(-5, 20, [:north, :east, :south, :west]) == "--yard -5 --rolls nesw"
expect options_for(1, 18, []) == "--yard 1 --bell 18"
expect options_for(31, 10, [:west, :north]) == "--yard 31 --bell 10 --rolls wn"
