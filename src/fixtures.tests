// Helpers that set up games for the other tests.
import ./children { Child }
import ./game { Bell, Depth, Game, Ground, Patch }
import ./rival
import ./snowfall
import ./yard { Direction, Square, square_count }

// The tests keep their own list, so that a slip in `game.all_bells` can't hide.
pub const six_bells: List<Bell> = [10, 12, 14, 16, 18, 20]

// Builds a yard from rows such as "1 2ada 0 9", where a name stands on the depth before it.
pub fn drawn(rows: [Str], bell: Bell = 20) -> Game {
  var ground: Ground = [Patch {}; square_count]
  for row, line in rows {
    for column, word in line.words().list() {
      ground[Square { column, row }.index()] = Patch {
        snow: word[..1].to_int() else panic("a square begins with its depth"),
        child: Child.from_name(word[1..]),
      }
    }
  }

  Game.new(ground, bell)
}

// The yard that this number gives, with this bell, whether or not that leaves a sure win.
pub fn numbered(yard_number: Int, bell: Bell) -> Game {
  Game.new(snowfall.new_game(yard_number).ground, bell)
}

// Makes rolls such as "wsw", none of which may be refused.
pub fn rolled(take game: Game, letters: Str) -> Game {
  var next = game
  for letter in letters.bytes {
    direction = Direction.all.first_where(each_way => each_way.name[0] == letter)
      else panic("not a direction")
    next = next.after(direction) else panic("the roll was refused")
  }

  next
}

// Plays to the end against the real rival, with you looking all the way to the bell. Returns the
// finished game and your rolls.
pub fn played_perfectly(opening: Game) -> (Game, List<Direction>) {
  var game = opening, your_rolls = List<Direction>()
  while rival.plan(game, if game.turn() == :you { 20 } else { 6 }) is some(plan) {
    if game.turn() == :you { your_rolls.push(plan.direction) }
    game.roll(plan.direction)
  }

  (game, your_rolls)
}
