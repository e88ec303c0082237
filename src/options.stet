// The command line: what its options ask for, why a wrong one is refused, and how to write one.
import cli
import system
import ./bells
import ./game { Bell, Refusal, usual_bell }
import ./hints
import ./history { History }
import ./phrases { any_of }
import ./random_yard
import ./yard { Direction }

// A board game in which two classes take turns rolling one snowball.
pub data Options {
  yard: Int?,               // play this yard, and not a random one
  bell: Bell = usual_bell,  // ring the bell after 10, 12, ... 20 rolls
  rolls: Text = "",         // make these rolls first, each n, e, s or w (needs --yard)
}

pub Options is cli.Cli {
  yard as "-y --yard NUMBER", bell as "-b --bell N", rolls as "-r --rolls LETTERS"
}

// Returns the yard's number, and the game once any rolls have been made. They're all made before
// any is told, so that a refused one leaves nothing printed.
//
// This is inline for speed. Returning a History to main moved the search's stack, and hints then
// took a tenth longer.
pub inline fn Options.set_up(self) -> (Int, History) {
  claim if succeeds { hints.is_sure_win(result.1.opening) }

  rolls = parse_rolls(@rolls) else fail wrong_option("--rolls takes only the letters n, e, s and w")
  if @yard is none and not rolls.is_empty() { fail wrong_option("--rolls needs --yard") }

  yard_number = @yard else random_yard.pick(@bell)
  opening = bells.new_game_with_bell(yard_number, @bell)
    else fail wrong_option(refused_bell(@bell, bells.playable_bells(yard_number)))
  history = History.replay(opening, rolls) catch reason { fail wrong_option(wrong_roll(reason)) }
  (yard_number, history)
}

fn wrong_option(message: LogLine) -> cli.Error { cli.invalid("snowday", message) }

table wrong_roll(reason: Refusal) -> LogLine {
  :wall               => "--rolls has a roll into a wall"
  :pushers_in_the_way => "--rolls has a roll that goes straight back"
  :game_over          => "--rolls has a roll after the end of the game"
}

fn refused_bell(bell: Bell, playable: [Bell]) -> LogLine {
  // A LogLine would put "14, 18 or 20" in quotes, as it does any text with a space. These are our
  // own numbers and nothing that was typed, so they're safe without.
  choices = system.unquoted_line(any_of(playable.map(other => "{other}")))
  "--bell {bell} has no sure win here: try {choices}"
}

// Reads one roll from each of the letters n, e, s and w, in either case. Returns none for any
// other.
fn parse_rolls(letters: [u8]) -> List<Direction>? {
  claim (result is none) == letters.any(letter => from_letter(letter) is none)
  claim if result is some(rolls) {
    rolls.size == letters.size
      and every at in 0..rolls.size { from_letter(letters[at]) == rolls[at] }
  }

  var rolls = List<Direction>()
  for letter in letters { rolls.push(try from_letter(letter)) }
  rolls
}

table from_letter(letter: u8) -> Direction? {
  'n' or 'N' => :north
  'e' or 'E' => :east
  's' or 'S' => :south
  'w' or 'W' => :west
  else       => none
}

// A point in a game, as a command line can name it. The rolls are yours, from the start.
pub data Bookmark { yard_number: Int, bell: Bell, rolls: List<Direction> = [] }

// Marks the game as it stands.
pub fn Bookmark.of(yard_number: Int, history: History) -> Bookmark {
  Bookmark { yard_number, bell: history.game.bell, rolls: history.your_rolls() }
}

// Marks the same game when only this many turns had been played.
pub fn Bookmark.after_turns(self, count: Int) -> Bookmark {
  Bookmark { ..self, rolls: @rolls[..count] }
}

pub fn Bookmark.start(self) -> Bookmark { @after_turns(0) }

// The options that lead here.
pub fn Bookmark.options(self) -> Text {
  var options = "--yard {@yard_number}"
  if @bell != usual_bell { options += " --bell {@bell}" }
  if not @rolls.is_empty() { options += " --rolls {letters_for(@rolls)}" }
  options
}

fn letters_for(rolls: [Direction]) -> Text {
  claim parse_rolls(result) == rolls

  var letters = ""
  for direction in rolls { letters += direction.name[..1] }
  letters
}
