// Helpers for the tests that run the whole program. Call them inside `main.with_game`.
import server/scenarios { run_command }
import ./game { Bell }
import ./referee { check_game }

pub type Word = north | east | south | west | hint | undo | help | sledge

// Every hint is a search to the bell, so hundreds of them take too long.
pub type FewWords = List<Word> where it.size <= 60

pub fn input_of(typed: [Word]) -> Text { typed.map(word => "{word.name}\n").join("") }

// Each round of all four directions has a roll that's allowed, so these reach the end of any game.
pub const rolls_to_the_end = "n\ne\ns\nw\n".repeat(10)

// Plays a game, has the referee check all of it, and returns what was printed.
pub fn refereed(yard_number: Int, input: Str, rolls: Str = "", bell: Int = 20) -> Text {
  var options = ""
  if bell != 20 { options += " --bell {bell}" }
  if not rolls.is_empty() { options += " --rolls {rolls}" }
  run = run_command("--yard {yard_number}{options}", input: input)
  expect (run.exit_code, run.stderr) == (0, "")

  // With --rolls, the first map is never printed.
  opening = if rolls.is_empty() { run.stdout } else { run_command("--yard {yard_number}").stdout }
  check_game(yard_number, bell, opening, rolls, input, run.stdout)
  run.stdout
}

pub fn lines_with(output: Str, words: Str) -> List<Text> {
  output.lines().filter(line => line.contains(words)).map(line => copy line)
}

// Returns what was printed on standard error. There's input waiting, which must go unanswered.
fn run_refused(options: Str) -> Text {
  run = run_command(options, input: "hint\nw\n")
  expect (run.exit_code, run.stdout) == (2, "")
  run.stderr
}

pub fn check_wrong_option(options: Str, message: Str) {
  expect run_refused(options) == "snowday: {message} (see --help)\n"
}

pub fn check_bell_is_refused(yard_number: Int, bell: Bell) {
  expect run_refused("--yard {yard_number} --bell {bell}").contains("--bell")
}
