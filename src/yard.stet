// The shape of the yard: its squares, the ways across it, and the two windows.

// Width plus height is odd, so that no square is equally far from both windows.
pub const width = 6
pub const height = 5
pub const square_count = width * height

pub type Column = Int where 0 <= it < width
pub type Row = Int where 0 <= it < height

// Columns count from the west wall, and rows from the north wall.
pub data Square { column: Column, row: Row }

pub table Direction | columns: Int | rows: Int {
  north             | 0            | -1
  east              | 1            | 0
  south             | 0            | 1
  west              | -1           | 0
}

pub type Side = you | rival

pub fn Side.other(self) -> Side {
  claim result != self

  match self {
    :you => :rival
    :rival => :you
  }
}

// The square that lies right under this side's window.
pub fn Side.window(self) -> Square {
  match self {
    :you => Square { column: 0, row: 0 }
    :rival => Square { column: width - 1, row: height - 1 }
  }
}

// The square's place in an array that holds the yard row by row.
pub fn Square.index(self) -> Int { @row * width + @column }

// No two squares share a place in the array, and each has one.
pub proof fn each_square_has_its_own_index(one: Square, other: Square) {
  claim 0 <= one.index() < square_count
  claim (one.index() == other.index()) == (one == other)
}

// Returns none if a wall is in the way.
pub fn Square.neighbor(self, direction: Direction) -> Square? {
  claim if result is some(next) { @steps_to(next) == 1 }
  claim (result is none) == match direction {
    :north => @row == 0
    :east => @column == 5
    :south => @row == 4
    :west => @column == 0
  }

  claim if result is some(next) {
    match direction {
      :north => next.row == @row - 1
      :east => next.column == @column + 1
      :south => next.row == @row + 1
      :west => next.column == @column - 1
    }
  }

  column = try Column.of(@column + direction.columns)
  row = try Row.of(@row + direction.rows)
  Square { column, row }
}

// Distance is counted as the ball rolls, with no diagonals.
pub fn Square.steps_to(self, other: Square) -> Int {
  (@column - other.column).abs() + (@row - other.row).abs()
}

// The steps to a square are the fewest rolls that reach it: no roll saves more than one step, and
// some roll saves one until the ball is there.
pub proof fn steps_are_the_fewest_rolls(from: Square, goal: Square) {
  claim from.steps_to(goal) >= 0 and (from.steps_to(goal) == 0) == (from == goal)
  claim every direction: Direction {
    if from.neighbor(direction) is some(next) { next.steps_to(goal) >= from.steps_to(goal) - 1 }
  }

  claim from == goal
    or Direction.all.any(
      direction => from.neighbor(direction) is some(next)
        and next.steps_to(goal) < from.steps_to(goal)
    )
}

// How many steps nearer the square is to this side's window than to the other's.
pub fn Square.lead(self, side: Side) -> Int {
  @steps_to(side.other().window()) - @steps_to(side.window())
}

pub fn Square.nearer_window(self) -> Side {
  // The other window is strictly farther, so there's never a tie.
  claim @steps_to(result.window()) < @steps_to(result.other().window())

  // The north-west half of the yard is yours.
  claim (result == :you) == (@column + @row <= 4)

  if @lead(:you) > 0 { :you } else { :rival }
}

pub fn all_squares() -> List<Square> {
  var squares = List<Square>()
  for row in 0..height {
    for column in 0..width { squares.push(Square { column, row }) }
  }

  squares
}
