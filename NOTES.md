# Notes

## Open questions about the spec
- **May the ball be rolled straight back?** The spec doesn't say. If it may, the second player can
  undo every roll until the bell, and almost no yard can be won. So it may not: the pushers are
  standing there. "The ball moves exactly when there are enough pushers" is read as: with enough
  pushers and before the bell, it goes any way but back or into a wall, and such a way always exists.
- **Who wins at the bell?** The spec only says that the bell ends the game. The nearer window wins
  then too.

## Rules that must always hold
1. No snow is made or lost. Snow on the ground and snow in the ball always make the same total.
2. The ball moves exactly when there are enough pushers. Once it's too heavy, it never moves again.
3. I can always see how many are pushing and how many are needed.
4. A roll goes one square, and gathers all of that square's snow and whoever stands there. Nobody
   joins twice or goes missing.
5. Every game ends, by the bell at the latest, and the nearer window wins.
6. My rival plays by my rules, one roll each in turn, and doesn't miss a win or a trap that's within
   six rolls.
7. Every yard can be won, and the same yard number always gives the same game.
