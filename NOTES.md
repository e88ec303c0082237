# Notes

## Open questions about the spec
- **Should easy yards keep their numbers?** Of yards 1 to 9999, 8,497 can be won without thinking
  ahead, as yard 1 is by `w w w n n`. Replacing them would give remembered numbers other games,
  against rule 7. So they stay for `--yard`, and a random yard is one of the other 1,502.
- **May the ball be rolled straight back?** The spec doesn't say. If it may, the second player can
  undo every roll until the bell, and almost no yard can be won. So it may not: the pushers are
  standing there. "The ball moves exactly when there are enough pushers" is read as: with enough
  pushers and before the bell, it goes any way but back or into a wall, and such a way always exists.
- **Who wins at the bell?** The spec only says that the bell ends the game. The nearer window wins
  then too. That favors Wren, who has the last roll, but about a quarter of the yards have no sure
  win for you without it.

## Rules that must always hold
1. No snow is made or lost. Snow on the ground and snow in the ball always make the same total.
2. The ball moves exactly when there are enough pushers. Once it's too heavy, it never moves again.
3. I can always see how many are pushing and how many are needed.
4. A roll goes one square, and gathers all of that square's snow and whoever stands there. Nobody
   joins twice or goes missing.
5. Every game ends, by the bell at the latest, and the nearer window wins.
6. My rival plays by my rules, one roll each in turn, and doesn't miss a win or a trap that's within
   six rolls.
7. Every yard can be won, and the same yard number always gives the same game, in later builds
   too.

## Other rules
- A child who stands on the square joins before the ball is weighed against the pushers.
- If the twentieth roll makes the ball too heavy, it's told as stuck, and the bell isn't mentioned.
- A yard has five drifts, 6 to 9 deep, and eight children, none of them in a drift. Other squares
  have 1 to 3 snow. The ball starts on bare ground, weighing 1, a step nearer to Wren's window.
- No yard lets you force a win in under nine rolls, or lets Wren force one in the first four.
- No random yard is won just by heading for your window, taking a win that's one roll away, and not
  stranding the ball on Wren's side yourself, whichever way you go when two look equally good.
  With `--yard`, that only holds if you prefer north to west, and east to south.
- Wren never uses chance, so the same rolls in the same yard get the same replies.
- Wren smiles on seeing a sure win, and frowns on seeing a sure loss.
- Any 64-bit integer is a yard number. A random one is from 1 to 9999, and is shown in the title.
- Commands may be in any case. `north`, `up` and the like work too, as do `h`, `?` and `q`.
- A refused roll, or a line that isn't a command, costs no turn.
- Quitting, or the end of the input, leaves with no winner and no thaw.
- The thaw names all who pushed, and gives the goodbyes of the first and the last child to join.
- The exit code is 0 whether you win, lose or quit, 1 if the input can't be read, 2 for a wrong
  option, 101 if the output can't be written, and 141 if its pipe is closed.
