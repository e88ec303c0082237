import ./fixtures { drawn, rolled }

test "the thaw names all who pushed, and leaves the ball at the winner's window" {
  game = rolled(drawn(["9 9 9bo", "0 0 1pia", "0 0 1ada 0 1gus"]), "wnnw")
  expected = """
    In February, rain takes the rest of the snow. The ball keeps the handprints:
    Wren's, Ada's, Pia's, Bo's, yours.
    In March, the grass comes up all around it.
    Ada gives her skipping rope to someone in the infants.
    Bo finds his other glove, poking out of the side of it.
    Wren comes to borrow a ruler most days, and stands a while at the glass.
    In April it's still there outside your window, gray, and as big as
    a sleeping dog. Next winter it will be somebody else's yard.
    """
  expect tell(rolled(game, "w")) == expected
}

test "a lone friend says goodbye once" {
  told = tell(rolled(drawn(["", "", "0 0 0 0 9gus 9"]), "ee"))
  expect told.count("Gus gets over his cold") == 1
  expect told.contains("outside Wren's window")
}

test "there's a thaw even if nobody joined" {
  told = tell(rolled(drawn([]), "wnes".repeat(5)))
  expect told.contains("\nWren's, yours.\n")
  expect told.contains("a teapot")
}

test "the thaw fits in 80 columns, even with eight long names" {
  crowd = drawn(["0cleo 0elif 0finn 0hana 0juno 0kofi", "0 0 0 0lena 0 0", "0 0 0milo"])
  game = rolled(crowd, "wwwnneeeeeswwswnesen")
  expect game.friends.size == 8
  expect tell(game).lines().all(line => line.size <= 80)
}
