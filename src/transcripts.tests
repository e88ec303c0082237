// Whole games, word for word. The rules that they show are tested one by one in other files.
import server/scenarios { run_command }
import ./main { with_game }
import ./sessions { refereed }

// Every run begins with the title, the story and the rules, and then a blank line. Only the yard
// number differs, so the transcripts leave all of that out.
const introduction_lines = 14

// What follows the introduction, with each board as one line. The referee checks what's left out.
fn abridged(output: Str) -> Text {
  var kept = List<Text>(), in_board = false
  for line in output.lines()[introduction_lines..] {
    if line == "   YOUR WINDOW" {
      kept.push("[board]")
      in_board = true
    }

    if ["Which way?", "You lean", "The bell"].any(words => line.starts_with(words)) {
      in_board = false
    }

    if not in_board { kept.push(line) }
  }

  kept.join("\n")
}

test "word for word: the introduction" with scenarios {
  expected = """
    THE LAST SNOW DAY (yard 8)

    It's your last winter at this school, and there's one snowball for everybody.
    Your class wants it outside their window. Wren's class wants it outside theirs.

    You and Wren take turns to roll it one square, any way but straight back.
    It gathers the snow that it rolls onto, and whoever stands there joins the push.
    Each pusher can move 5 snow. When the ball is too heavy, or the bell rings,
    it stops for good, and the nearer window wins. Your side is above the dots.

      (@) the ball   ooo the pushers   2 snow   ^8^ a deep drift   _ bare ground

    Type n, e, s or w to roll, or hint, undo, help or quit.
    """
  with_game(() => {
    expect refereed(8, "").starts_with("{expected}\n\n   YOUR WINDOW\n")
  })
}

test "word for word: hints at the start, and leaving with a roll standing" with scenarios {
  expected = """
    [board]
    Which way? (Pushers: 2, needed: 1)
    There's nothing to take back.
    Which way? (Pushers: 2, needed: 1)
    A sure win lies east, south or west.
    Which way? (Pushers: 2, needed: 1)

    You roll it east, through 1 snow. Pushers: 2, needed: 1.
    Wren rolls it east, through 2 snow. Pushers: 2, needed: 1.

    [board]
    Which way? (Pushers: 2, needed: 1)
    Type n, e, s or w to roll, or hint, undo, help or quit.
    Which way? (Pushers: 2, needed: 1)
    A sure win lies north.
    Which way? (Pushers: 2, needed: 1)
    You go in to warm your hands. To start this yard again, use --yard 272.
    To go on from here, use --yard 272 --rolls e.
    """
  with_game(() => {
    expect abridged(refereed(272, "undo\nhint\ne\nx\nHINT\nq\n")) == expected
  })
}

test "word for word: hints that lead back to a sure win" with scenarios {
  expected = """
    [board]
    Which way? (Pushers: 2, needed: 1)

    You roll it west, through 1 snow. Pushers: 2, needed: 1.
    Wren rolls it south, through 2 snow. Pushers: 3, needed: 1.
      Cleo joins the push, and starts giving orders.

    [board]
    Which way? (Pushers: 3, needed: 1)

    You roll it west, through 2 snow. Pushers: 3, needed: 2.
    Wren rolls it north, through 2 snow. Pushers: 4, needed: 2.
      Lena says that it's babyish, and joins the push.

    [board]
    Which way? (Pushers: 4, needed: 2)

    You roll it north, through 2 snow. Pushers: 4, needed: 2.
    Wren rolls it east, into a drift 6 deep. Pushers: 4, needed: 4.

    [board]
    Which way? (Pushers: 4, needed: 4)
    There's no sure win from here. Your last was 2 turns back.
    Which way? (Pushers: 4, needed: 4)

    You take back your roll north, and Wren's roll east.

    [board]
    Which way? (Pushers: 4, needed: 2)
    There's no sure win from here. Your last was 1 turn back.
    Which way? (Pushers: 4, needed: 2)

    You take back your roll west, and Wren's roll north.

    [board]
    Which way? (Pushers: 3, needed: 1)
    A sure win lies south.
    Which way? (Pushers: 3, needed: 1)

    You take back your roll west, and Wren's roll south.

    [board]
    Which way? (Pushers: 2, needed: 1)
    You go in to warm your hands. To start this yard again, use --yard 551.
    """
  with_game(() => {
    expect abridged(refereed(551, "w\nw\nn\nhint\nu\nhint\nUndo\nhint\nu\n")) == expected
  })
}

test "word for word: a win with help" with scenarios {
  expected = """
    [board]
    Which way? (Pushers: 2, needed: 1)
    There's nothing to take back.
    Which way? (Pushers: 2, needed: 1)

    You roll it north, through 2 snow. Pushers: 2, needed: 1.
    Wren rolls it east, through 1 snow. Pushers: 2, needed: 1.

    [board]
    Which way? (Pushers: 2, needed: 1)
    There's no sure win from here. Your last was 1 turn back.
    Which way? (Pushers: 2, needed: 1)

    You take back your roll north, and Wren's roll east.

    [board]
    Which way? (Pushers: 2, needed: 1)

    You roll it west, through 2 snow. Pushers: 2, needed: 1.
    Wren rolls it south, through 1 snow. Pushers: 2, needed: 1.

    [board]
    Which way? (Pushers: 2, needed: 1)

    You roll it west, through 2 snow. Pushers: 3, needed: 2.
      Cleo joins the push, and starts giving orders.
    Wren rolls it south, through 2 snow. Pushers: 4, needed: 2.
      Kofi wipes his glasses and joins the push.
    Wren counts on mittened fingers, frowns, and counts again.

    [board]
    Which way? (Pushers: 4, needed: 2)

    You roll it west, through 2 snow. Pushers: 5, needed: 2.
      Finn joins the push, backward, with his shoulders.
    Wren rolls it north, through 3 snow. Pushers: 5, needed: 3.
    Wren counts on mittened fingers, frowns, and counts again.

    [board]
    Which way? (Pushers: 5, needed: 3)

    You roll it north, into a drift 7 deep. Pushers: 5, needed: 4.
    Wren rolls it north, through 1 snow. Pushers: 5, needed: 5.
    Wren counts on mittened fingers, frowns, and counts again.

    [board]
    Which way? (Pushers: 5, needed: 5)
    A sure win lies north or east.
    Which way? (Pushers: 5, needed: 5)

    You roll it north, into a drift 9 deep. Pushers: 5, needed: 6.

    [board]
    You lean on it together. It creaks, and stays where it is.
    It's nearer to your window. Your class wins!

    In February, rain takes the rest of the snow. The ball keeps the handprints:
    Wren's, Cleo's, Kofi's, Finn's, yours.
    In March, the grass comes up all around it.
    Cleo draws up a rota for standing between it and the sun.
    Finn pats it each morning, when he thinks nobody's looking.
    Wren comes to borrow a ruler most days, and stands a while at the glass.
    In April it's still there outside your window, gray, and as big as
    a sleeping dog. Next winter it will be somebody else's yard.

    Hints: 2, take-backs: 1. To win it alone, use --yard 1.
    """
  with_game(() => {
    expect abridged(refereed(1, "u\nn\nhint\nu\nw\nw\nw\nn\nhint\nn\nu\n")) == expected
  })
}

test "word for word: a loss on your first turn" with scenarios {
  expected = """
    [board]
    Which way? (Pushers: 2, needed: 1)

    You roll it south, through 1 snow. Pushers: 2, needed: 1.
    Wren rolls it south, into a drift 7 deep. Pushers: 2, needed: 2.

    [board]
    Which way? (Pushers: 2, needed: 2)

    You roll it west, through 3 snow. Pushers: 2, needed: 3.

    [board]
    You lean on it together. It creaks, and stays where it is.
    It's nearer to Wren's window. Wren's class wins.

    In February, rain takes the rest of the snow. The ball keeps the handprints:
    Wren's, yours.
    In March, the grass comes up all around it.
    Wren leaves their classroom door open, so that you can see it going by.
    In April it's still there outside Wren's window, gray, and as big as
    a teapot. Next winter it will be somebody else's yard.

    Your last sure win slipped away on your turn 1, when you rolled south.
    To try again from there, use --yard 1.
    """
  with_game(() => { expect abridged(refereed(1, "s\nw\nu\n")) == expected })
}

test "word for word: a loss after a sure win came back" with scenarios {
  expected = """
    You roll it south, through 2 snow. Pushers: 2, needed: 1.
    Wren rolls it east, through 1 snow. Pushers: 2, needed: 1.

    You roll it east, through 2 snow. Pushers: 3, needed: 2.
      Bo joins the push, with only one glove.
    Wren rolls it south, through 3 snow. Pushers: 4, needed: 2.
      Pia is the smallest in the school. She joins the push.

    You roll it west, through 1 snow. Pushers: 4, needed: 2.
    Wren rolls it north, over bare ground. Pushers: 4, needed: 2.

    You roll it west, over bare ground. Pushers: 4, needed: 2.
    Wren rolls it west, through 2 snow. Pushers: 4, needed: 3.

    You roll it west, into a drift 8 deep. Pushers: 4, needed: 4.
    Wren rolls it south, through 2 snow. Pushers: 4, needed: 5.

    [board]
    You lean on it together. It creaks, and stays where it is.
    It's nearer to Wren's window. Wren's class wins.

    In February, rain takes the rest of the snow. The ball keeps the handprints:
    Wren's, Bo's, Pia's, yours.
    In March, the grass comes up all around it.
    Bo finds his other glove, poking out of the side of it.
    Pia promises to look after the yard when you've gone.
    Wren leaves their classroom door open, so that you can see it going by.
    In April it's still there outside Wren's window, gray, and as big as
    a school bag. Next winter it will be somebody else's yard.

    Your last sure win slipped away on your turn 4, when you rolled west.
    To try again from there, use --yard 1546 --rolls sew.
    """
  with_game(() => {
    expect abridged(refereed(1546, "", rolls: "SEWWW")) == expected
  })
}

test "word for word: taking back rolls that were given" with scenarios {
  expected = """
    You roll it west, through 2 snow. Pushers: 2, needed: 1.
    Wren rolls it south, through 1 snow. Pushers: 2, needed: 1.

    You roll it west, through 2 snow. Pushers: 3, needed: 2.
      Cleo joins the push, and starts giving orders.
    Wren rolls it south, through 2 snow. Pushers: 4, needed: 2.
      Kofi wipes his glasses and joins the push.
    Wren counts on mittened fingers, frowns, and counts again.

    You roll it west, through 2 snow. Pushers: 5, needed: 2.
      Finn joins the push, backward, with his shoulders.
    Wren rolls it north, through 3 snow. Pushers: 5, needed: 3.
    Wren counts on mittened fingers, frowns, and counts again.

    You roll it north, into a drift 7 deep. Pushers: 5, needed: 4.
    Wren rolls it north, through 1 snow. Pushers: 5, needed: 5.
    Wren counts on mittened fingers, frowns, and counts again.

    [board]
    Which way? (Pushers: 5, needed: 5)

    You take back your roll north, and Wren's roll north.

    [board]
    Which way? (Pushers: 5, needed: 3)

    You take back your roll west, and Wren's roll north.

    [board]
    Which way? (Pushers: 4, needed: 2)
    A sure win lies east or west.
    Which way? (Pushers: 4, needed: 2)
    You go in to warm your hands. To start this yard again, use --yard 1.
    To go on from here, use --yard 1 --rolls ww.
    """
  with_game(() => {
    expect abridged(refereed(1, "u\nu\nhint\nq\n", rolls: "wwwn")) == expected
  })
}

test "word for word: a win with hints at an early bell" with scenarios {
  expected = """
    [board]
    Which way? (Pushers: 2, needed: 1)
    A sure win lies west.
    Which way? (Pushers: 2, needed: 1)

    You roll it west, through 2 snow. Pushers: 2, needed: 1.
    Wren rolls it west, through 1 snow. Pushers: 3, needed: 1.
      Finn joins the push, backward, with his shoulders.

    [board]
    Which way? (Pushers: 3, needed: 1)

    You roll it north, through 1 snow. Pushers: 3, needed: 1.
    Wren rolls it east, through 1 snow. Pushers: 3, needed: 2.

    [board]
    Which way? (Pushers: 3, needed: 2)
    A sure win lies east or south.
    Which way? (Pushers: 3, needed: 2)

    You roll it east, through 2 snow. Pushers: 3, needed: 2.
    Wren rolls it south, over bare ground. Pushers: 3, needed: 2.
    Wren counts on mittened fingers, frowns, and counts again.

    [board]
    Which way? (Pushers: 3, needed: 2)

    You roll it west, over bare ground. Pushers: 3, needed: 2.
    Wren rolls it north, over bare ground. Pushers: 3, needed: 2.
    Wren counts on mittened fingers, frowns, and counts again.

    [board]
    Which way? (Pushers: 3, needed: 2)

    You roll it north, into a drift 6 deep. Pushers: 3, needed: 3.
    Wren rolls it east, through 2 snow. Pushers: 4, needed: 4.
      Pia is the smallest in the school. She joins the push.

    [board]
    The bell rings. One by one, the hands come away.
    It's nearer to your window. Your class wins!

    In February, rain takes the rest of the snow. The ball keeps the handprints:
    Wren's, Finn's, Pia's, yours.
    In March, the grass comes up all around it.
    Finn pats it each morning, when he thinks nobody's looking.
    Pia promises to look after the yard when you've gone.
    Wren comes to borrow a ruler most days, and stands a while at the glass.
    In April it's still there outside your window, gray, and as big as
    a school bag. Next winter it will be somebody else's yard.

    Hints: 2, take-backs: 0. To win it alone, use --yard 31 --bell 10.
    """
  with_game(() => {
    expect abridged(refereed(31, "hint\nw\nn\nhint\ne\nw\nn\n", bell: 10)) == expected
  })
}

test "word for word: a loss at an early bell" with scenarios {
  expected = """
    You roll it west, through 2 snow. Pushers: 2, needed: 1.
    Wren rolls it north, through 2 snow. Pushers: 2, needed: 1.

    You roll it west, through 2 snow. Pushers: 2, needed: 2.
    Wren rolls it south, through 1 snow. Pushers: 3, needed: 2.
      Cleo joins the push, and starts giving orders.

    You roll it east, over bare ground. Pushers: 3, needed: 2.
    Wren rolls it east, over bare ground. Pushers: 3, needed: 2.

    You roll it north, through 1 snow. Pushers: 3, needed: 2.
    Wren rolls it north, through 2 snow. Pushers: 4, needed: 3.
      Ivo has never seen snow before. He joins the push.
    Wren counts on mittened fingers, frowns, and counts again.

    You roll it east, through 1 snow. Pushers: 4, needed: 3.
    Wren rolls it east, through 1 snow. Pushers: 4, needed: 3.
    Wren is trying not to smile.

    You roll it south, into a drift 7 deep. Pushers: 4, needed: 4.
    Wren rolls it south, through 1 snow. Pushers: 5, needed: 5.
      Finn joins the push, backward, with his shoulders.

    [board]
    The bell rings. One by one, the hands come away.
    It's nearer to Wren's window. Wren's class wins.

    In February, rain takes the rest of the snow. The ball keeps the handprints:
    Wren's, Cleo's, Ivo's, Finn's, yours.
    In March, the grass comes up all around it.
    Cleo draws up a rota for standing between it and the sun.
    Finn pats it each morning, when he thinks nobody's looking.
    Wren leaves their classroom door open, so that you can see it going by.
    In April it's still there outside Wren's window, gray, and as big as
    a school bag. Next winter it will be somebody else's yard.

    Your last sure win slipped away on your turn 5, when you rolled east.
    To try again from there, use --yard 127 --bell 12 --rolls wwen.
    """
  with_game(() => {
    expect abridged(refereed(127, "", rolls: "wwenes", bell: 12)) == expected
  })
}

test "word for word: leaving a short game after a take-back" with scenarios {
  expected = """
    You roll it west, through 2 snow. Pushers: 2, needed: 1.
    Wren rolls it north, through 2 snow. Pushers: 3, needed: 1.
      Bo joins the push, with only one glove.

    You roll it west, through 2 snow. Pushers: 4, needed: 2.
      Noor winds her scarf once more and joins the push.
    Wren rolls it south, into a drift 7 deep. Pushers: 4, needed: 3.

    [board]
    Which way? (Pushers: 4, needed: 3)

    You roll it south, through 2 snow. Pushers: 4, needed: 4.
    Wren rolls it east, through 2 snow. Pushers: 4, needed: 4.
    Wren counts on mittened fingers, frowns, and counts again.

    [board]
    Which way? (Pushers: 4, needed: 4)
    A sure win lies north.
    Which way? (Pushers: 4, needed: 4)

    You take back your roll south, and Wren's roll east.

    [board]
    Which way? (Pushers: 4, needed: 3)
    You go in to warm your hands. To start this yard again, use --yard -8 --bell 10.
    To go on from here, use --yard -8 --bell 10 --rolls ww.
    """
  with_game(() => {
    expect abridged(refereed(-8, "s\nhint\nu\nq\n", rolls: "ww", bell: 10)) == expected
  })
}

test "word for word: stuck on the last roll before an early bell" with scenarios {
  expected = """
    You roll it north, through 2 snow. Pushers: 2, needed: 1.
    Wren rolls it east, through 1 snow. Pushers: 2, needed: 1.

    You roll it south, through 1 snow. Pushers: 3, needed: 1.
      Otto was waiting to be asked. You ask. He joins the push.
    Wren rolls it east, into a drift 7 deep. Pushers: 3, needed: 3.

    You roll it north, through 1 snow. Pushers: 3, needed: 3.
    Wren rolls it north, through 1 snow. Pushers: 3, needed: 3.

    You roll it west, through 1 snow. Pushers: 3, needed: 3.
    Wren rolls it south, over bare ground. Pushers: 3, needed: 3.
    Wren counts on mittened fingers, frowns, and counts again.

    You roll it west, over bare ground. Pushers: 3, needed: 3.
    Wren rolls it north, through 2 snow. Pushers: 4, needed: 4.
      Dev puts his sandwich in his pocket and joins the push.
    Wren counts on mittened fingers, frowns, and counts again.

    [board]
    Which way? (Pushers: 4, needed: 4)

    You roll it west, through 3 snow. Pushers: 4, needed: 4.
    Wren rolls it south, into a drift 8 deep. Pushers: 4, needed: 6.

    [board]
    You lean on it together. It creaks, and stays where it is.
    It's nearer to your window. Your class wins!

    In February, rain takes the rest of the snow. The ball keeps the handprints:
    Wren's, Otto's, Dev's, yours.
    In March, the grass comes up all around it.
    Otto doesn't wait to be asked any more.
    Dev saves you half a sandwich, without saying why.
    Wren comes to borrow a ruler most days, and stands a while at the glass.
    In April it's still there outside your window, gray, and as big as
    a sleeping dog. Next winter it will be somebody else's yard.
    """
  with_game(() => {
    expect abridged(refereed(108, "w\n", rolls: "nsnww", bell: 12)) == expected
  })
}

test "word for word: --bell 20 is left out of what's offered" with scenarios {
  expected = """
    You roll it north, through 2 snow. Pushers: 2, needed: 1.
    Wren rolls it east, through 1 snow. Pushers: 2, needed: 1.

    You roll it north, through 1 snow. Pushers: 2, needed: 1.
    Wren rolls it east, through 2 snow. Pushers: 2, needed: 2.

    You roll it south, through 2 snow. Pushers: 3, needed: 2.
      Dev puts his sandwich in his pocket and joins the push.
    Wren rolls it south, through 3 snow. Pushers: 3, needed: 3.

    You roll it south, through 1 snow. Pushers: 3, needed: 3.
    Wren rolls it south, through 1 snow. Pushers: 4, needed: 3.
      Lena says that it's babyish, and joins the push.
    Wren is trying not to smile.

    [board]
    Which way? (Pushers: 4, needed: 3)
    There's no sure win from here. Your last was 4 turns back.
    Which way? (Pushers: 4, needed: 3)
    You go in to warm your hands. To start this yard again, use --yard 1.
    To go on from here, use --yard 1 --rolls nnss.
    """
  with_game(() => {
    output = run_command("--yard 1 --bell 20 --rolls nnss", input: "hint\nq\n").stdout
    expect output == refereed(1, "hint\nq\n", rolls: "nnss")
    expect abridged(output) == expected
  })
}

test "word for word: help in mid-game" with scenarios {
  expected = """
    [board]
    Which way? (Pushers: 2, needed: 1)

    You roll it west, through 2 snow. Pushers: 2, needed: 1.
    Wren rolls it south, through 2 snow. Pushers: 3, needed: 1.
      Dev puts his sandwich in his pocket and joins the push.

    [board]
    Which way? (Pushers: 3, needed: 1)

    You and Wren take turns to roll it one square, any way but straight back.
    It gathers the snow that it rolls onto, and whoever stands there joins the push.
    Each pusher can move 5 snow. When the ball is too heavy, or the bell rings,
    it stops for good, and the nearer window wins. Your side is above the dots.

      (@) the ball   ooo the pushers   2 snow   ^8^ a deep drift   _ bare ground

    Type n, e, s or w to roll, or hint, undo, help or quit.

    [board]
    Which way? (Pushers: 3, needed: 1)

    You and Wren take turns to roll it one square, any way but straight back.
    It gathers the snow that it rolls onto, and whoever stands there joins the push.
    Each pusher can move 5 snow. When the ball is too heavy, or the bell rings,
    it stops for good, and the nearer window wins. Your side is above the dots.

      (@) the ball   ooo the pushers   2 snow   ^8^ a deep drift   _ bare ground

    Type n, e, s or w to roll, or hint, undo, help or quit.

    [board]
    Which way? (Pushers: 3, needed: 1)
    You go in to warm your hands. To start this yard again, use --yard 8.
    To go on from here, use --yard 8 --rolls w.
    """
  with_game(() => {
    run = run_command("--yard 8", input: "w\nhelp\n?\nq\n")
    expect (run.exit_code, run.stdout) == (0, refereed(8, "w\nhelp\nhelp\nq\n"))
    expect abridged(run.stdout) == expected
  })
}

test "word for word: refused rolls" with scenarios {
  expected = """
    [board]
    Which way? (Pushers: 2, needed: 1)

    You roll it west, through 2 snow. Pushers: 2, needed: 1.
    Wren rolls it south, through 1 snow. Pushers: 2, needed: 1.

    [board]
    Which way? (Pushers: 2, needed: 1)
    It can't go straight back: everyone is standing there.
    Which way? (Pushers: 2, needed: 1)
    Type n, e, s or w to roll, or hint, undo, help or quit.
    Which way? (Pushers: 2, needed: 1)

    You roll it west, through 2 snow. Pushers: 3, needed: 2.
      Cleo joins the push, and starts giving orders.
    Wren rolls it south, through 2 snow. Pushers: 4, needed: 2.
      Kofi wipes his glasses and joins the push.
    Wren counts on mittened fingers, frowns, and counts again.

    [board]
    Which way? (Pushers: 4, needed: 2)
    There's a wall that way.
    Which way? (Pushers: 4, needed: 2)
    You go in to warm your hands. To start this yard again, use --yard 1.
    To go on from here, use --yard 1 --rolls ww.
    """
  with_game(() => {
    expect abridged(refereed(1, "w\nn\n\nw\ns\nq\n")) == expected
  })
}

test "word for word: the usual bell rings" with scenarios {
  expected = """
    You roll it east, through 1 snow. Pushers: 2, needed: 1.
    Wren rolls it east, through 2 snow. Pushers: 2, needed: 1.

    You roll it north, through 1 snow. Pushers: 2, needed: 1.
    Wren rolls it north, through 2 snow. Pushers: 3, needed: 2.
      Finn joins the push, backward, with his shoulders.

    You roll it west, through 2 snow. Pushers: 3, needed: 2.
    Wren rolls it south, through 3 snow. Pushers: 3, needed: 3.

    You roll it west, through 1 snow. Pushers: 3, needed: 3.
    Wren rolls it south, over bare ground. Pushers: 3, needed: 3.

    You roll it west, through 2 snow. Pushers: 3, needed: 3.
    Wren rolls it south, through 2 snow. Pushers: 4, needed: 4.
      Dev puts his sandwich in his pocket and joins the push.

    You roll it west, through 2 snow. Pushers: 5, needed: 4.
      Noor winds her scarf once more and joins the push.
    Wren rolls it south, through 1 snow. Pushers: 5, needed: 4.

    You roll it west, through 1 snow. Pushers: 6, needed: 5.
      Lena says that it's babyish, and joins the push.
    Wren rolls it north, through 2 snow. Pushers: 7, needed: 5.
      Elif gets up from her snow angel and joins the push.
    Wren counts on mittened fingers, frowns, and counts again.

    You roll it north, through 1 snow. Pushers: 7, needed: 5.
    Wren rolls it east, through 1 snow. Pushers: 7, needed: 5.
    Wren counts on mittened fingers, frowns, and counts again.

    You roll it north, into a drift 6 deep. Pushers: 7, needed: 7.
    Wren rolls it north, through 2 snow. Pushers: 7, needed: 7.
    Wren counts on mittened fingers, frowns, and counts again.

    [board]
    Which way? (Pushers: 7, needed: 7)

    You roll it east, through 2 snow. Pushers: 8, needed: 7.
      Cleo joins the push, and starts giving orders.
    Wren rolls it east, through 2 snow. Pushers: 8, needed: 8.

    [board]
    The bell rings. One by one, the hands come away.
    It's nearer to your window. Your class wins!

    In February, rain takes the rest of the snow. The ball keeps the handprints:
    Wren's, Finn's, Dev's, Noor's, Lena's, Elif's, Cleo's, yours.
    In March, the grass comes up all around it.
    Finn pats it each morning, when he thinks nobody's looking.
    Cleo draws up a rota for standing between it and the sun.
    Wren comes to borrow a ruler most days, and stands a while at the glass.
    In April it's still there outside your window, gray, and as big as
    a sleeping dog. Next winter it will be somebody else's yard.
    """
  with_game(() => {
    expect abridged(refereed(8, "e\n", rolls: "enwwwwwnn")) == expected
  })
}

test "word for word: an empty --rolls" with scenarios {
  expected = """
    [board]
    Which way? (Pushers: 2, needed: 1)

    You roll it south, through 3 snow. Pushers: 3, needed: 1.
      Gus was told to stay dry. He joins the push.
    Wren rolls it east, through 1 snow. Pushers: 3, needed: 1.

    [board]
    Which way? (Pushers: 3, needed: 1)

    You roll it east, through 1 snow. Pushers: 3, needed: 2.
    Wren rolls it south, into a drift 6 deep. Pushers: 3, needed: 3.

    [board]
    Which way? (Pushers: 3, needed: 3)
    You go in to warm your hands. To start this yard again, use --yard 8.
    To go on from here, use --yard 8 --rolls se.
    """
  with_game(() => {
    run = run_command("--yard 8 --rolls ''", input: "down\nright\n")
    expect (run.exit_code, run.stdout) == (0, refereed(8, "s\ne\n"))
    expect abridged(run.stdout) == expected
  })
}
