# Notes

## Rules that must always hold
1. No snow is made or lost. Snow on the ground and snow in the ball always make the same total.
2. The ball moves exactly when there are enough pushers. Once it's too heavy, it never moves again.
3. I can always see how many are pushing and how many are needed.
4. A roll goes one square, and gathers all of that square's snow and whoever stands there. Nobody
   joins twice or goes missing.
5. Every game ends, by the bell at the latest, and the nearer window wins. No roll follows the bell
   that I asked for, and the count on the board is always true.
6. My rival plays by my rules, one roll each in turn, and doesn't miss a win or a trap that's within
   six rolls.
7. Every yard can be won, and the same yard number always gives the same game, in later builds
   too. Its map is the same whatever the bell.
8. A hint is never wrong. It names exactly the rolls that keep a sure win, so if I follow hints from
   the start, I win.
9. A take-back puts everything as it was at my last turn: the snow, the children, the pushers and
   the bell.
10. A command line that the game offers me is whole on one line, and leads to exactly the position
    that it speaks of.
11. With `--bell 20`, the game is exactly what it is without the option. When another bell is
    refused for a yard, the message names exactly the bells with which that yard starts.
12. No line on standard output is wider than 80 columns, whatever the yard and the bell.

## Other rules
- A child who stands on the square joins before the ball is weighed against the pushers.
- If the last roll before the bell makes the ball too heavy, it's told as stuck, and the bell isn't
  mentioned.
- Any 64-bit integer is a yard number. A yard has five drifts, 6 to 9 deep, and eight children, none
  of them in a drift. Other squares have 1 to 3 snow. The ball starts on bare ground, weighing 1, a
  step nearer to Wren's window.
- A yard is easy if you can win it by heading for your window, taking a win that's one roll away,
  and not stranding the ball on Wren's side yourself. Where two rolls look equally good, either
  counts. Even a numbered yard can't be won that way with a bell of 20, if you always prefer north
  to west, and east to south.
- Wren knows when the bell will ring, and never uses chance. Wren smiles on seeing a forced win
  within six rolls, and frowns on seeing a forced loss.
- Commands may be in any case. `north`, `up` and the like work too, as do `u` for undo, `h` and
  `?` for help, and `q`. A hint, a refused roll or a line that isn't a command costs no turn.
- A sure win looks all the way to the bell, and can come back when Wren slips. A hint is one line.
  Your turns count from 1, leaving out any that were taken back.
- Every hint counts toward the totals after a win, and so does every undo that took something back.
  An undo lowers neither total, and `--rolls` adds to neither.
- Quitting, or the end of the input, leaves with no winner and no thaw.
- The thaw names all who pushed, and gives the goodbyes of the first and the last child to join.
- `--bell`, or `-b`, is a wrong option with any value that README.md doesn't list, or if it leaves
  no sure win. The message names it, as in `--bell 16 has no sure win here: try 14, 18 or 20`, and
  `--rolls` makes no difference to the bells that are listed.
- `--rolls` takes n, e, s and w in either case. They're told as in play, with no boards or prompts
  between, and can be taken back. No letters is the same as no option, even without `--yard`. It's a
  wrong option if a letter is something else, or a roll is refused or follows the end of the game.
  A wrong letter is reported before a bell with no sure win.
- On leaving, you're offered the yard's start and, if any rolls stand, the way on from there. After
  a loss, you're told the latest turn that you began with a sure win and what you rolled, and are
  offered that turn. The options have `--bell` straight after the yard, unless it's 20. If a
  sentence that offers them would be too wide, its line ends after "use", and the options and their
  full stop go on the next. Each such sentence is judged by itself.
- A wrong option prints only a message on standard error. The exit code is 0 whether you win, lose
  or quit, 1 if the input can't be read, 2 for a wrong option, 101 if the output can't be written,
  and 141 if its pipe is closed.
