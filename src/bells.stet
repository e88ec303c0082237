// Judges which bells a yard can be played with.
import ./game { Bell, Game, all_bells, usual_bell }
import ./rival
import ./snowfall { new_game }
import ./yard { Direction }

// This yard with this bell, or none if that would leave you no sure win. A longer game isn't always
// the easier one, so each bell has to be tried for itself.
pub fn new_game_with_bell(yard_number: Int, bell: Bell) -> Game? {
  // The map doesn't depend on the bell, and the usual bell changes nothing at all.
  spec rung = Game.new(new_game(yard_number).ground, bell)
  claim result == if rival.can_win(rung, :you, bell) { rung } else { none }
  claim if bell == 20 { result == new_game(yard_number) }

  // Neither side can force an early win with this bell either.
  claim not rival.can_win(rung, :you, 8)
  claim every direction: Direction {
    if rung.after(direction) is some(next) { not rival.can_win(next, :rival, 3) }
  }

  usual = new_game(yard_number)
  if bell == usual_bell { return usual }

  game = Game.new(usual.ground, bell)
  proof rival.a_far_bell_changes_nothing(game, usual, :you, 8)
  prove every direction: Direction {
    if game.after(direction) is some(next) { not rival.can_win(next, :rival, 3) }
  } by {
    if game.after(direction) is some(next) and usual.after(direction) is some(twin) {
      rival.a_far_bell_changes_nothing(next, twin, :rival, 3)
    }
  }

  if rival.can_force_win(game, bell) { game } else { none }
}

// The bells that this yard can be played with, lowest first. Finding the map is the slow part, so
// that's done once for them all.
pub fn playable_bells(yard_number: Int) -> List<Bell> {
  // Every bell that's named starts the yard, and none that starts it is left out.
  claim every bell: Bell {
    result.has(bell) == (new_game_with_bell(yard_number, bell) is not none)
  }

  claim every at in 1..result.size { result[at - 1] < result[at] }

  // So there's always one to try.
  claim result.has(20)

  ground = new_game(yard_number).ground
  all_bells.filter(bell => rival.can_force_win(Game.new(ground, bell), bell))
}
