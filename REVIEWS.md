# Reviews

## 2027-01-06, at a70569d
No bug was found.

### What was tried
- 6,000 runs of the built program, judged by a separate model of the rules with its own search. They
  used all six bells, random yards and numbers from the whole 64-bit range, and mixed rolls, refused
  rolls, hints, take-backs and quitting. The boards, hints, Wren's rolls and face, refused bells,
  results, counts and offered command lines all agreed, also when the last roll stuck the ball.
- Every yard from 1 to 9999, with a bell of 20. The maps all differ, each can be won, and each first
  hint is right. The slowest run took 0.05 s. The slowest start of the 6,000 runs took 0.84 s.
- None of 525 random yards could be won without thinking, whichever way a tie was taken.
- Odd, missing and repeated options, a roll after the end, a last line with no newline, closed input
  and output, a full disk, the game piped into itself, and Ctrl-D and Ctrl-C at a terminal.
- The 16 given cases, which all match.

### For the owner to decide
1. **An early bell is refused in some yards.** `--yard 11 --bell 10` exits with 2, as the question
   in NOTES.md says, though the ticket only refuses other values of N. Of yards 1 to 9999, the
   model finds no sure win in 1,380 with a bell of 10, 1,465 with 12, 915 with 14, 633 with 16 and
   401 with 18. So about one yard in five has a bell that it can't be played with. The message
   doesn't say which bells work, and a later one may not: yard 12 takes 14, but not 16.
2. **Most yards that are asked for by number are easy.** README.md says that one "may be". Of yards
   1 to 300, 260 can be won just by heading for your window, if you take the ties the right way, as
   in `--yard 1 --rolls wwwnn`. With a bell of 10, that's 244 of the 258 that can be played, and two
   of them fall even if you always prefer north to west, as in `--yard 36 --bell 10 --rolls nwwew`.
3. **A line wraps with an early bell.** Leaving `--yard 4392 --bell 10` prints 82 columns, so an
   80-column terminal splits the offered `--bell 10` after its `1`. That happens with any yard
   number of three digits or more, so in nearly every random yard. The ticket fixes the wording.

## 2027-01-06, at e6da4a6
No bug was found. This review looked where the one above didn't, and its three points still stand.

### What was tried
All of it used the program that `stet release` builds, as README.md tells a player to.
- 2,000 runs were compared with the build from before `--bell` (60043f3), and with `stet build`'s.
  With no bell and with `-b 20`, the output, errors and exit code were the same, byte for byte.
- Every game that can be played in 60 yards, with each bell that they take: 123,932 games, through
  239,008 positions. They include games with no child and with all eight, and sure wins that came
  back. The count until the bell, each "ENDS at", the names in the thaw, a hint's turns back, and
  the turn and command line after a loss were all right. No hinted roll lost the sure win, and no
  game could be won once Wren had smiled. The only line over 80 columns was the one in point 3.
- Hints after each first roll, good or bad, in 20,000 yards from the whole 64-bit range. The slowest
  run took 0.18 s, for five hints.
- 400 random yards with each bell. Each had a sure win, and its offered command line printed the
  same game. The slowest start took 1.1 s, with a bell of 10.
- Spellings of the bell, such as `010`, `1e1`, `-b10` and numbers that would wrap round to 10.
- Stopping and resuming the process, a terminal that goes away, a command that arrives in pieces,
  non-blocking input and output with a slow reader, and a byte-order mark.
- 100,000 hints and take-backs in one game. Both counts were right, and memory didn't grow.

### Noticed, but not bugs
- Random yards repeat sooner with a short game. The 400 draws gave 244 different yards with a bell
  of 10, and 354 with 20. That suggests about 370 to draw from with 10, so a player is likely to
  meet one again within some 25 games.
- `stet release` passes, but warns that the test "no random yard is won without thinking ahead"
  (src/main.tests:123) could reach its 30 s limit on a slower machine.
