// The turns that have been played, each of which is your roll and the rival's reply.
import ./game { Game }
import ./rival { Plan }
import ./yard { Direction }

pub data Turn {
  before: Game,
  direction: Direction,
  rolled: Game,  // between your roll and the reply
  reply: Plan?,  // none if your roll ended the game
  after: Game,
}

// The game after your roll and any reply, or none if your roll would be refused.
pub spec fn after_turn(game: Game, direction: Direction) -> Game? {
  rolled = try game.after(direction)
  reply = rival.plan(rolled) else return rolled
  rolled.after(reply.direction)
}

// The game after these rolls of yours and the replies, or none if one of them would be refused.
pub spec fn position(opening: Game, rolls: [Direction]) -> Game? {
  last = rolls.last() else return opening
  after_turn(try position(opening, rolls[..rolls.size - 1]), last)
}

pub type History {
  pub readonly opening: Game,
  pub readonly game: Game,
  pub readonly turns: List<Turn> = [],
}
  // The rival replies at once, so the game only ever waits for you.
  claim @game.ending() is not none or @game.turn() == :you
  claim every turn in @turns { turn.before.turn() == :you and turn.before.ending() is none }

  // The bell stays where it was set, and each turn that stands has brought it two rolls nearer.
  claim @game.bell == @opening.bell
  claim @game.ending() is not none or @game.roll_count == @opening.roll_count + 2 * @turns.size
  claim every at in 0..@turns.size {
    @turns[at].before.bell == @opening.bell
      and @turns[at].before.roll_count == @opening.roll_count + 2 * at
  }

  // Your rolls that stand lead to the game as it is, and the earlier ones to each turn's start.
  claim position(@opening, @turns.map(turn => turn.direction)) == @game
  claim every at in 0..@turns.size {
    position(@opening, @turns.map(turn => turn.direction)[..at]) == @turns[at].before
  }

pub fn History.new(opening: Game) -> History {
  proved require opening.turn() == :you
  claim result.opening == opening and result.game == opening and result.turns.is_empty()

  History { opening, game: opening }
}

// Plays each of these rolls of yours from the opening. Fails if any of them is refused.
pub fn History.replay(opening: Game, rolls: [Direction]) -> History {
  proved require opening.turn() == :you
  claim succeeds == (position(opening, rolls) is not none)
  claim if succeeds {
    result.opening == opening
      and result.your_rolls() == rolls
      and result.game == position(opening, rolls)
  }

  var history = History.new(opening)
  for at, direction in rolls {
    invariant history.opening == opening and history.your_rolls() == rolls[..at]

    proof a_refusal_is_final(opening, rolls, at + 1)
    _ = history.roll(direction)
  }

  history
}

proof fn a_refusal_is_final(opening: Game, rolls: [Direction], count: Int) {
  require 0 <= count <= rolls.size
  claim if position(opening, rolls[..count]) is none { position(opening, rolls) is none }

  if count < rolls.size { a_refusal_is_final(opening, rolls[..rolls.size - 1], count) }
}

// Your rolls that stand, in order.
pub fn History.your_rolls(self) -> List<Direction> { @turns.map(turn => turn.direction) }

// Makes your roll, and then the rival's unless the game is over.
pub fn History.roll(edit self, direction: Direction) -> Turn {
  claim succeeds == ((old @game).after(direction) is not none)
  claim if fails { identical(self, old self) }
  claim if succeeds { @game == after_turn(old @game, direction) }
  claim if succeeds {
    @turns == old @turns + [result]
      and result.before == old @game
      and result.direction == direction
      and result.after == @game
  }

  var rolled = @game
  rolled.roll(direction)
  var turn = Turn { before: @game, direction, rolled, reply: none, after: rolled }
  if rolled.ending() is none { turn.reply = rival_turn(edit turn.after) }

  @game = turn.after
  @turns.push(turn)
  turn
}

// Takes back the last turn and returns it, or returns none if there's nothing to take back.
pub fn History.take_back(edit self) -> Turn? {
  // A finished game stays finished.
  proved require @game.ending() is none
  claim result == (old @turns).last()
  claim if result is some(turn) {
    @turns + [turn] == old @turns and @game == turn.before
  } else {
    identical(self, old self)
  }

  turn = try @turns.pop()
  @game = turn.before
  turn
}

// Nothing calls this. It's here for its claim, which proves that whatever the roll, taking it back
// leaves no trace in the game or in its history.
pub fn a_take_back_leaves_no_trace(history: History, direction: Direction) -> Bool {
  claim result

  var changed = copy history
  _ = changed.roll(direction) catch _ { return true }
  if changed.game.ending() is not none { return true }
  changed.take_back() is not none and changed == history
}

fn rival_turn(edit game: Game) -> Plan {
  proved require game.turn() == :rival and game.ending() is none
  claim rival.plan(old game) == result and (old game).after(result.direction) == game

  // The rival misses no win and no trap that's within six rolls, this one included.
  claim rival.can_win(game, :rival, 5) == rival.can_win(old game, :rival, 6)
  claim rival.can_win(game, :you, 5) == rival.can_win(old game, :you, 6)

  plan = rival.plan(game) else panic("there's a roll to make until the game is over")
  game.roll(plan.direction) catch _ { panic("a planned roll is never refused") }
  plan
}
