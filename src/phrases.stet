// Wording that the story and the options' messages share.

// Such as "east, south or west".
pub fn any_of(choices: [Text]) -> Text {
  var listed = ""
  for at, choice in choices {
    if at > 0 {
      listed += if at == choices.size - 1 { " or " } else { ", " }
    }

    listed += choice
  }

  listed
}
