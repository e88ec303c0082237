// What's said as the day goes by.
import ./children { rival_name }
import ./game { Game, Refusal, snow_per_pusher }
import ./hints { Hint }
import ./history { Turn }
import ./options { Bookmark }
import ./phrases { any_of }
import ./rival { Outlook }
import ./view { hands, whose }
import ./yard { Direction }

pub const what_to_type = "Type n, e, s or w to roll, or hint, undo, help or quit."
pub const nothing_to_take_back = "There's nothing to take back."

const max_line_width = 80

// How often you were helped. A take-back lowers neither count.
pub data Assists { hints: Int = 0, take_backs: Int = 0 }

pub fn introduction(yard_number: Int) -> Text {
  """
    THE LAST SNOW DAY (yard {yard_number})

    It's your last winter at this school, and there's one snowball for everybody.
    Your class wants it outside their window. {rival_name}'s class wants it outside theirs.

    {rules()}
    """
}

pub fn rules() -> Text {
  """
    You and {rival_name} take turns to roll it one square, any way but straight back.
    It gathers the snow that it rolls onto, and whoever stands there joins the push.
    Each pusher can move {snow_per_pusher} snow. When the ball is too heavy, or the bell rings,
    it stops for good, and the nearer window wins. Your side is above the dots.

      (@) the ball   ooo the pushers   2 snow   ^8^ a deep drift   _ bare ground

    {what_to_type}
    """
}

// Tells of your roll and any reply.
pub fn turn(played: Turn) -> Text {
  var told = roll(played.before, played.direction, played.rolled)
  reply = played.reply else return told
  told += "\n{roll(played.rolled, reply.direction, played.after)}"
  if played.after.ending() is none and rival_mood(reply.outlook) is some(mood) {
    told += "\n{mood}"
  }

  told
}

// Tells of the roll that took the game from `before` to `after`.
fn roll(before: Game, direction: Direction, after: Game) -> Text {
  patch = before.patch(after.ball)
  who: Text = match before.turn() {
    :you => "You roll"
    :rival => "{rival_name} rolls"
  }

  place: Text = match patch.cover() {
    :bare => "over bare ground"
    :snow => "through {patch.snow} snow"
    :drift => "into a drift {patch.snow} deep"
  }

  var told = "{who} it {direction.name}, {place}. {hands(after)}."
  if patch.child is some(child) { told += "\n  {child.first_name()} {child.greeting}" }
  told
}

// The rival can't keep a straight face about how the game looks.
table rival_mood(outlook: Outlook) -> Text? {
  :winning => "{rival_name} is trying not to smile."
  :losing  => "{rival_name} counts on mittened fingers, frowns, and counts again."
  :unclear => none
}

pub table refusal(reason: Refusal) -> Str {
  :wall               => "There's a wall that way."
  :pushers_in_the_way => "It can't go straight back: everyone is standing there."
  :game_over          => "The ball has stopped for good."
}

pub fn hint(given: Hint) -> Text {
  match given {
    :rolls(directions) => "A sure win lies {any_of(directions.map(way => "{way.name}"))}."
    :turns_back(count) =>
      "There's no sure win from here. Your last was {count.with_noun("turn", "turns")} back."
  }
}

pub fn take_back(played: Turn) -> Text {
  reply = played.reply else panic("a finished game stays finished")
  "You take back your roll {played.direction.name}, and {rival_name}'s roll {reply.direction.name}."
}

pub fn result(game: Game) -> Text {
  (some(ending), some(winner)) = (game.ending(), game.winner()) else panic("the game isn't over")
  why: Text = match ending {
    :too_heavy => "You lean on it together. It creaks, and stays where it is."
    :bell => "The bell rings. One by one, the hands come away."
  }

  verdict: Text = match winner {
    :you => "Your class wins!"
    :rival => "{rival_name}'s class wins."
  }

  "{why}\nIt's nearer to {whose(winner)} window. {verdict}"
}

// Keeps the options whole, on a line of their own if they don't fit after the words.
fn offer(purpose: Str, bookmark: Bookmark) -> Text {
  options = bookmark.options()
  line = "{purpose}, use {options}."
  if line.size <= max_line_width { line } else { "{purpose}, use\n{options}." }
}

pub fn leaving(here: Bookmark) -> Text {
  var told = offer("You go in to warm your hands. To start this yard again", here.start())
  if not here.rolls.is_empty() { told += "\n" + offer("To go on from here", here) }
  told
}

// `last_sure_turn` counts from 0.
pub fn another_try(end: Bookmark, last_sure_turn: Int) -> Text {
  slip = end.rolls[last_sure_turn]
  """
    Your last sure win slipped away on your turn {last_sure_turn + 1}, when you rolled {slip.name}.
    {offer("To try again from there", end.after_turns(last_sure_turn))}
    """
}

// Returns none if you've won it alone already.
pub fn win_it_alone(end: Bookmark, assists: Assists) -> Text? {
  if assists == Assists {} { return none }
  offer("Hints: {assists.hints}, take-backs: {assists.take_backs}. To win it alone", end.start())
}
