// A model of the whole game, written from the rules. It knows only what was typed and what the
// program printed, and calls none of its code.

type Place = (Int, Int)
data Spot { snow: Int, name: Text }

table Way | x: Int | y: Int {
  north   | 0      | -1
  east    | 1      | 0
  south   | 0      | 1
  west    | -1     | 0
}

type Referee {
  yard: Int,
  bell: Int,
  first_map: Frozen<Map<Place, Spot>>,
  path: List<Place> = [(3, 2)],
  weight: Int = 1,
  friends: List<Text> = [],
  hints: Int = 0,
  take_backs: Int = 0,
}

fn Referee.rolls(self) -> Int { @path.size - 1 }
fn Referee.ball(self) -> Place { @path[@rolls()] }
fn Referee.is_behind(self, place: Place) -> Bool { @rolls() > 0 and place == @path[@rolls() - 1] }
fn Referee.pushers(self) -> Int { 2 + @friends.size }
fn Referee.is_stuck(self) -> Bool { @pushers() < @needed() }
fn Referee.is_over(self) -> Bool { @is_stuck() or @rolls() == @bell }
fn Referee.hands(self) -> Text { "Pushers: {@pushers()}, needed: {@needed()}" }

fn Referee.nearer(self) -> Str {
  if is_yours(@ball()) { "your" } else { "Wren's" }
}

fn steps_to_yours(place: Place) -> Int { place.0 + place.1 }
fn steps_to_wrens(place: Place) -> Int { (5 - place.0) + (4 - place.1) }
fn is_yours(place: Place) -> Bool { steps_to_yours(place) < steps_to_wrens(place) }

fn Referee.needed(self) -> Int {
  var needed = 0
  while needed * 5 < @weight { needed += 1 }
  needed
}

fn Referee.spot(self, place: Place) -> Spot {
  if @path.has(place) { return Spot { snow: 0, name: "" } }
  @first_map.get(place) else panic("that's outside the yard")
}

fn Referee.toward(self, way: Way) -> Place { (@ball().0 + way.x, @ball().1 + way.y) }

// Returns none if a wall or the pushers are in the way.
fn Referee.after(self, way: Way) -> Referee? {
  place = @toward(way)
  if not @first_map.has(place) or @is_behind(place) { return none }

  spot = @spot(place)
  var next = self
  next.path.push(place)
  next.weight += spot.snow
  if not spot.name.is_empty() { next.friends.push(spot.name) }
  next
}

// Lines that are read once each, in order, so that none can be missing, extra or out of place.
type Lines { all: List<Text>, at: Int = 0 }

fn Lines.of(text: Str) -> Lines { Lines { all: text.lines().map(line => copy line) } }
fn Lines.is_done(self) -> Bool { @at == @all.size }

fn Lines.next(edit self) -> Text {
  expect not @is_done()
  @at += 1
  @all[@at - 1]
}

fn Lines.next_is(edit self, line: Str) { expect @next() == line }

// Options share the line of the words that offer them, unless that would make it too wide.
fn Lines.next_offers(edit self, words: Str, options: Str) {
  if words.size + " ".size + options.size + ".".size <= 80 {
    @next_is("{words} {options}.")
  } else {
    @next_is(words)
    @next_is("{options}.")
  }
}

// The seven characters that show a square, in the map whose top wall is `rows[0]`.
fn cell(rows: [Text], place: Place) -> Text {
  rows[1 + 2 * place.1][4 + 9 * place.0..11 + 9 * place.0]
}

fn first_map(lines: [Text]) -> Map<Place, Spot> {
  var spots = Map<Place, Spot>()
  top = lines.find_where(line => line.starts_with("  +-")) else panic("there's no map")
  for y in 0..5 {
    for x in 0..6 {
      shown = cell(lines[top..], (x, y))
      snow = if (x, y) == (3, 2) { 0 } else { shown[1..2].to_int() else panic("no depth") }
      spots[(x, y)] = Spot { snow, name: shown[3..].trim() }
    }
  }

  spots
}

fn Referee.picture_of(self, place: Place) -> Text {
  if place == @ball() { return "(@)" }
  if @is_behind(place) and not @is_over() { return "ooo" }

  spot = @spot(place)
  match spot.snow {
    0 => " _ "
    1..=5 => " {spot.snow} {spot.name}"
    else => "^{spot.snow}^{spot.name}"
  }
}

// The walls and the dots never change, and view.tests has them exactly.
fn Referee.check_map(self, edit printed: Lines) {
  printed.next_is("")
  printed.next_is("   YOUR WINDOW")
  var rows = List<Text>()
  for _ in 0..11 { rows.push(printed.next()) }
  expect printed.next().trim() == "WREN'S WINDOW"

  for place, _ in @first_map { expect cell(rows, place) == @picture_of(place).pad_end(7) }
}

fn Referee.check_numbers(self, edit printed: Lines) {
  total = @first_map.values().sum(spot => spot.snow) + 1
  on_ground = @first_map.keys().sum(place => @spot(place).snow)
  printed.next_is("{@hands()}. The ball weighs {@weight}, and they can move {5 * @pushers()}.")
  printed.next_is("Snow: {on_ground} on the ground + {@weight} in the ball = {total}.")
  printed.next_is(
    "Steps to your window: {steps_to_yours(@ball())}, to Wren's: {steps_to_wrens(@ball())}. "
      + "Rolls until the bell: {@bell - @rolls()}."
  )
  printed.next_is("")
}

fn Referee.check_board(self, edit printed: Lines) {
  @check_map(edit printed)
  @check_numbers(edit printed)
  for way in Way.all {
    next = @after(way) else continue
    spot = @spot(next.ball())
    var choice = "{way.name[..1]} {way.name} +{spot.snow} snow"
    if not spot.name.is_empty() { choice += ", {spot.name}" }
    choice += " {next.hands()}"
    if next.is_over() { choice += " ENDS at {next.nearer()} window" }
    expect printed.next().words().list().join(" ") == choice
  }
}

const what_to_type = "Type n, e, s or w to roll, or hint, undo, help or quit."

// Passes over the opening or the help, both of which end by saying what to type.
fn skip_rules(edit printed: Lines) {
  while printed.next() != what_to_type {}
}

fn Referee.roll(edit self, who: Str, way: Way, edit printed: Lines) {
  next = @after(way) else panic("that roll is against the rules")
  spot = @spot(next.ball())
  through: Text = match spot.snow {
    0 => "over bare ground"
    1..=5 => "through {spot.snow} snow"
    else => "into a drift {spot.snow} deep"
  }

  printed.next_is("{who} it {way.name}, {through}. {next.hands()}.")
  if not spot.name.is_empty() { expect printed.next().starts_with("  {spot.name} ") }
  self = next
}

// The way that the ball went on this roll, counting both players' from 0.
fn Referee.way_of(self, roll: Int) -> Way {
  (from, to) = (@path[roll], @path[roll + 1])
  Way.all.first_where(way => (from.0 + way.x, from.1 + way.y) == to) else panic("the ball jumped")
}

// The game as it was when this turn of yours began, played again from the first map.
fn Referee.at_turn(self, turn: Int) -> Referee {
  var then = Referee { yard: @yard, bell: @bell, first_map: @first_map }
  for roll in 0..2 * (turn - 1) {
    then = then.after(@way_of(roll)) else panic("it was refused")
  }

  then
}

fn Referee.turn(self) -> Int { @rolls() / 2 + 1 }

fn Referee.take_back(edit self, edit printed: Lines) {
  (yours, wrens) = (@way_of(@rolls() - 2), @way_of(@rolls() - 1))
  printed.next_is("")
  printed.next_is("You take back your roll {yours.name}, and Wren's roll {wrens.name}.")
  self = Referee { ..@at_turn(@turn() - 1), hints: @hints, take_backs: @take_backs + 1 }
  @check_board(edit printed)
}

// The latest turn up to this one that you began with a sure win.
fn Referee.last_sure_turn(self, latest: Int) -> Int {
  var turn = latest
  while not @at_turn(turn).is_sure("your", 20) {
    turn -= 1
    expect turn >= 1
  }

  turn
}

fn Referee.hint(self) -> Text {
  names = Way.all
    .filter(way => @after(way) is some(next) and next.is_sure("your", 20))
    .map(way => "{way.name}")
  if names is [only] { return "A sure win lies {only}." }
  if names is [.., last] {
    return "A sure win lies {names[..names.size - 1].join(", ")} or {last}."
  }

  back = @turn() - @last_sure_turn(@turn() - 1)
  "There's no sure win from here. Your last was {back} turn{if back > 1 { "s" } else { "" }} back."
}

// The options that lead to the start of this turn of yours.
fn Referee.options_for(self, turn: Int) -> Text {
  var letters = ""
  for earlier in 1..turn { letters += @way_of(2 * (earlier - 1)).name[..1] }
  start: Text = if @bell == 20 { "--yard {@yard}" } else { "--yard {@yard} --bell {@bell}" }
  if turn == 1 { start } else { "{start} --rolls {letters}" }
}

fn Referee.check_leaving(self, edit printed: Lines) {
  printed.next_offers(
    "You go in to warm your hands. To start this yard again, use",
    @options_for(1),
  )
  if @turn() > 1 {
    printed.next_offers("To go on from here, use", @options_for(@turn()))
  }
}

// Returns false if you left.
fn Referee.your_turn(edit self, edit typed: Lines, edit printed: Lines) -> Bool {
  @check_board(edit printed)
  loop {
    printed.next_is("Which way? ({@hands()})")
    if typed.is_done() { return false }
    word = typed.next().lower_ascii()
    if word == "quit" or word == "q" { return false }
    if Way.all.first_where(way => word == way.name or word == way.name[..1]) is some(way) {
      if @after(way) is not none {
        printed.next_is("")
        @roll("You roll", way, edit printed)
        return true
      }

      printed.next_is(
        if @is_behind(@toward(way)) {
          "It can't go straight back: everyone is standing there."
        } else {
          "There's a wall that way."
        }
      )
    } else if word == "hint" {
      printed.next_is(@hint())
      @hints += 1
    } else if word == "undo" or word == "u" {
      if @rolls() == 0 {
        printed.next_is("There's nothing to take back.")
      } else {
        @take_back(edit printed)
      }
    } else if word == "help" {
      skip_rules(edit printed)
      @check_board(edit printed)
    } else {
      printed.next_is(what_to_type)
    }
  }
}

// Whether the ball can be made to stop at this window within so many rolls, by its own class.
fn Referee.is_sure(self, window: Str, rolls: Int) -> Bool {
  if @is_over() { return @nearer() == window }
  if rolls == 0 { return false }

  options = Way.all.filter_map(way => @after(way))
  if (@rolls() % 2 == 0) == (window == "your") {
    options.any(next => next.is_sure(window, rolls - 1))
  } else {
    options.all(next => next.is_sure(window, rolls - 1))
  }
}

fn Referee.wrens_turn(edit self, edit printed: Lines) {
  is_winning = @is_sure("Wren's", 6)
  is_losing = @is_sure("your", 6)
  told = copy printed.all[printed.at]
  way = Way.all.first_where(way => told.starts_with("Wren rolls it {way.name},"))
    else panic("Wren didn't roll")
  @roll("Wren rolls", way, edit printed)

  // Wren neither let a win slip nor walked into a trap.
  expect @is_sure("Wren's", 5) == is_winning
  expect @is_sure("your", 5) == is_losing

  if @is_over() { return }
  if is_winning { printed.next_is("Wren is trying not to smile.") }
  if is_losing {
    printed.next_is("Wren counts on mittened fingers, frowns, and counts again.")
  }
}

fn Referee.check_ending(self, edit printed: Lines) {
  @check_map(edit printed)
  @check_numbers(edit printed)
  printed.next_is(
    if @is_stuck() {
      "You lean on it together. It creaks, and stays where it is."
    } else {
      "The bell rings. One by one, the hands come away."
    }
  )

  verdict = if is_yours(@ball()) { "Your class wins!" } else { "Wren's class wins." }
  printed.next_is("It's nearer to {@nearer()} window. {verdict}")
  printed.next_is("")

  expect printed.next().starts_with("In February")
  hands: List<Text> = ["Wren"] + @friends
  printed.next_is("{hands.join("'s, ")}'s, yours.")
  expect printed.next().starts_with("In March")
  if @friends.first() is some(name) { expect printed.next().starts_with("{name} ") }
  if @friends is [_, .., name] { expect printed.next().starts_with("{name} ") }
  expect printed.next().starts_with(if is_yours(@ball()) { "Wren comes" } else { "Wren leaves" })
  expect printed.next().starts_with("In April it's still there outside {@nearer()} window,")
  expect printed.next().ends_with("somebody else's yard.")

  if not is_yours(@ball()) {
    turn = @last_sure_turn((@rolls() + 1) / 2)
    way = @way_of(2 * (turn - 1))
    printed.next_is("")
    printed.next_is(
      "Your last sure win slipped away on your turn {turn}, when you rolled {way.name}."
    )
    printed.next_offers("To try again from there, use", @options_for(turn))
  } else if @hints + @take_backs > 0 {
    printed.next_is("")
    printed.next_offers(
      "Hints: {@hints}, take-backs: {@take_backs}. To win it alone, use",
      @options_for(1),
    )
  }
}

// Fails the test unless the output is that of one fair game, played as the letters after
// --rolls and then the input say. `opening` is any output that has the yard's first map.
pub fn check_game(yard: Int, bell: Int, opening: Str, rolls: Str, input: Str, output: Str) {
  var typed = Lines.of(input), printed = Lines.of(output)
  expect printed.all.all(line => line.size <= 80)

  var referee = Referee {
    yard,
    bell,
    first_map: Frozen.of(first_map(opening.lines().map(line => copy line))),
  }

  skip_rules(edit printed)
  for letter in rolls.lower_ascii().bytes {
    printed.next_is("")
    way = Way.all.first_where(way => way.name[0] == letter) else panic("that's not a direction")
    referee.roll("You roll", way, edit printed)
    if not referee.is_over() { referee.wrens_turn(edit printed) }
  }

  while not referee.is_over() and referee.your_turn(edit typed, edit printed) {
    if not referee.is_over() { referee.wrens_turn(edit printed) }
  }

  if referee.is_over() {
    referee.check_ending(edit printed)
  } else {
    referee.check_leaving(edit printed)
  }

  expect printed.is_done()
}
