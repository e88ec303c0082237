// What you can type at the prompt.
import ./yard { Direction }

pub type Command = roll(Direction) | hint | undo | help | quit

// Returns none for anything that isn't a command. Case and surrounding spaces don't matter.
pub fn parse(line: [u8]) -> Command? {
  word = try line.utf8()
  from_word(word.trim().lower_ascii())
}

table from_word(word: Str) -> Command? {
  "n" or "north" or "up"   => :roll(:north)
  "e" or "east" or "right" => :roll(:east)
  "s" or "south" or "down" => :roll(:south)
  "w" or "west" or "left"  => :roll(:west)
  "hint"                   => :hint
  "u" or "undo"            => :undo
  "h" or "help" or "?"     => :help
  "q" or "quit"            => :quit
  else                     => none
}

test "a direction is read by its name or its first letter" {
  direction = each(Direction.all)
  expect parse(direction.name) == :roll(direction)
  expect parse(direction.name[..1]) == :roll(direction)
}

test "an arrow's name rolls the way that it points on the map" {
  (word, direction) = each(
    ("up", Direction.north),
    ("down", Direction.south),
    ("left", Direction.west),
    ("right", Direction.east),
  )
  expect parse(word) == :roll(direction)
  expect parse(word.upper_ascii()) == :roll(direction)
}

expect parse(each("hint", "HINT")) == :hint
expect parse(each("u", "U", "undo", "Undo")) == :undo
expect parse(each("h", "help", "HELP", "?")) == :help
expect parse(each("q", "Q", "quit", "Quit")) == :quit
expect parse("  Left\t") == :roll(:west)
expect parse("") is none
expect parse("nn") is none
expect parse([0xff, 'n']) is none
