// The Last Snow Day: a board game for the terminal.
import ./yard

fn main() {
  Console.print("The Last Snow Day, in a yard of {yard.width} by {yard.height} squares")
}
