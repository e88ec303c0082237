// The few lines that follow a finished game.
import ./children { goodbye, rival_name }
import ./game { Game }
import ./view { whose }

pub fn tell(game: Game) -> Text {
  winner = game.winner() else panic("the game isn't over")
  var lines: List<Text> = [
    "In February, rain takes the rest of the snow. The ball keeps the handprints:",
    "{handprints(game)}.",
    "In March, the grass comes up all around it.",
  ]

  // The first friend to join and the last are enough to keep this short.
  for place, friend in game.friends {
    if place == 0 or place == game.friends.size - 1 {
      lines.push("{friend.first_name()} {goodbye(friend)}")
    }
  }

  lines.push(match winner {
    :you => "{rival_name} comes to borrow a ruler most days, and stands a while at the glass."
    :rival => "{rival_name} leaves their classroom door open, so that you can see it going by."
  })

  lines.push("In April it's still there outside {whose(winner)} window, gray, and as big as")
  lines.push("{size_in_april(game.weight)}. Next winter it will be somebody else's yard.")
  lines.join("\n")
}

fn handprints(game: Game) -> Text {
  var others: List<Text> = ["{rival_name}'s"]
  for friend in game.friends { others.push("{friend.first_name()}'s") }
  "{others.join(", ")}, yours"
}

fn size_in_april(weight: Int) -> Str {
  if weight <= 15 { "a teapot" } else if weight <= 25 { "a school bag" } else { "a sleeping dog" }
}
