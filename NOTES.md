# Notes

## Open questions about the spec
None.

## Rules that must always hold
1. No snow is made or lost. Snow on the ground and snow in the ball always make the same total.
2. The ball moves exactly when there are enough pushers. Once it's too heavy, it never moves again.
3. I can always see how many are pushing and how many are needed.
4. A roll goes one square, and gathers all of that square's snow and whoever stands there. Nobody
   joins twice or goes missing.
5. Every game ends, by the bell at the latest, and the nearer window wins. No roll follows the bell
   that I asked for, and the count on the board is always true.
6. My rival plays by my rules, one roll each in turn, and doesn't miss a win or a trap that's within
   six rolls.
7. Every yard can be won, and the same yard number always gives the same game, in later builds
   too. Its map is the same whatever the bell.
8. A hint is never wrong. It names exactly the rolls that keep a sure win, so if I follow hints from
   the start, I win.
9. A take-back puts everything as it was at my last turn: the snow, the children, the pushers and
   the bell.
10. A command line that the game offers me leads to exactly the position that it speaks of.
11. With `--bell 20`, the game is exactly what it is without the option.
12. No line on standard output is wider than 80 columns, whatever the yard and the bell, and offered
    options are always whole on one line.
13. When a bell is refused for a yard, the message names exactly the bells with which that yard
    starts.

## Other rules
- With enough pushers and before the bell, the ball goes any way but straight back or into a wall,
  and such a way always exists.
- A child who stands on the square joins before the ball is weighed against the pushers.
- `--bell`, or `-b`, rings the bell after 10, 12, 14, 16, 18 or 20 rolls in all. Any other value is
  a wrong option, and so is a bell that leaves no sure win in the yard that you asked for. Only a
  message on standard error is printed then, which names `--bell`.
- A bell with no sure win is refused within a second, as in `--bell 16 has no sure win here: try 14,
  18 or 20`. The bells are listed lowest first, and `--rolls` makes no difference to them.
- If the last roll before the bell makes the ball too heavy, it's told as stuck, and the bell isn't
  mentioned.
- A yard has five drifts, 6 to 9 deep, and eight children, none of them in a drift. Other squares
  have 1 to 3 snow. The ball starts on bare ground, weighing 1, a step nearer to Wren's window.
- No yard lets you force a win in under nine rolls, or lets Wren force one in the first four.
- No random yard is won just by heading for your window, taking a win that's one roll away, and not
  stranding the ball on Wren's side yourself, whichever way you go when two look equally good.
  That's judged with the bell that you asked for. Easy yards keep their numbers, so with `--yard` it
  only holds with a bell of 20, and if you prefer north to west, and east to south.
- Wren knows when the bell will ring, and never uses chance, so the same rolls in the same yard with
  the same bell get the same replies.
- Wren smiles on seeing a forced win within six rolls, and frowns on seeing a forced loss.
- Any 64-bit integer is a yard number. A random one is from 1 to 9999, and is shown in the title.
- Commands may be in any case. `north`, `up` and the like work too, as do `u` for undo, `h` and
  `?` for help, and `q`.
- A refused roll, or a line that isn't a command, costs no turn.
- A sure win means that you can win whatever Wren does, looking all the way to the bell. It can come
  back when Wren slips. Your turns count from 1, leaving out any that were taken back.
- `hint` costs no turn, and answers in one line within a second. It names the rolls in the order
  north, east, south, west. If there are none, it says how many take-backs lead to your last sure
  win.
- `undo` takes back your last roll and Wren's reply, as far back as the start. A finished game stays
  finished.
- `--rolls` makes your first rolls, from n, e, s and w in either case. They're told as in play, with
  no boards or prompts between, and can be taken back. No letters is the same as no option, even
  without `--yard`.
- `--rolls` is a wrong option if `--yard` is missing, a letter is something else, or a roll is
  refused or follows the end of the game. Only a message on standard error is printed then.
- Quitting, or the end of the input, leaves with no winner and no thaw. If any rolls stand, you're
  also given the command line that goes on from there.
- Every command line that's offered has `--bell` straight after the yard, unless the bell is 20.
- Where a line that offers options would be wider than 80 columns, it ends after "use", and the
  options and their full stop go on the next line. Each such sentence is judged by itself.
- After a loss, you're told the latest turn that you began with a sure win, what you rolled, and the
  command line that leads back to that turn.
- After a win with any hint or take-back, you're told how many of each. Every hint counts, and every
  undo that took something back. An undo lowers neither count, and `--rolls` adds to neither.
- The thaw names all who pushed, and gives the goodbyes of the first and the last child to join.
- The exit code is 0 whether you win, lose or quit, 1 if the input can't be read, 2 for a wrong
  option, 101 if the output can't be written, and 141 if its pipe is closed.
