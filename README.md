# The Last Snow Day

A small board game for the terminal. It's your last winter at this school, and there's one snowball
for everybody. You and Wren, from the other class, take turns rolling it one square. It gathers
snow and children as it goes, and once it's too heavy for the hands behind it, the nearer window
wins.

    stet release -o out/snowday        # builds it
    out/snowday                        # plays a random yard
    out/snowday --yard 1               # plays this one
    out/snowday --yard 1 --rolls ww    # makes your first two rolls for you
    out/snowday --bell 10              # rings the bell early, for a short break

```
   YOUR WINDOW
  +-[_|_]------------------------------------------------+
  | ^9^       2 Hana  ^9^       2 Milo   1     :  2      |    N
  |                                    . . . . :         |  W + E
  |  1        1        2        2     :  1        2 Dev  |    S
  |                           . . . . :                  |
  | ^7^      ^9^       2     : (@)       1        3      |
  |                  . . . . :                           |
  |  3        2 Cleo:  1        1        1        1      |
  |         . . . . :                                    |
  |  2 Finn:  2 Kofi   3       ^7^       3 Elif   1 Lena |
  +------------------------------------------------[_|_]-+
                                            WREN'S WINDOW
Pushers: 2, needed: 1. The ball weighs 1, and they can move 10.
Snow: 83 on the ground + 1 in the ball = 84.
Steps to your window: 5, to Wren's: 4. Rolls until the bell: 20.
```

## How to play
Type `n`, `e`, `s` or `w` and press Enter, or `hint`, `undo`, `help` or `quit`.

- You go first. The ball `(@)` goes any way but straight back, where the pushers `ooo` are standing.
- It takes all the snow on the square that it rolls onto, and a child who's there joins the push.
- Each pusher can move 5 snow. You and Wren both push, whoever is steering.
- It stops for good when it needs more pushers than it has, or at the bell, after 20 rolls in all.
  `--bell` chooses 10, 12, 14, 16, 18 or 20.
- The window that's fewer steps away wins. Your side is above the dots, and there are no ties.

So steer toward friends to keep it going, or into a drift `^9^` to strand it. Wren looks six rolls
ahead, and can't keep a straight face. Every yard can be won. There are two things to know about
which you'll get:

- **Most yards that you ask for by number are easy.** Of the first 300, 260 can be won just by
  heading for your window, as in `--yard 1 --rolls wwwnn`. A random yard can't be won that way.
- **So random yards come round again soon.** Their numbers run from 1 to 9999, but only those that
  take thought with your bell are drawn. That's 1,502 yards with the usual bell, and just 378 with
  `--bell 10`, where you're likely to meet one twice within 25 games.

A yard number gives the same map whatever the bell. But an early bell leaves some maps with no sure
win, such as yard 11. Then the game doesn't start, and names the bells that do work there. Every
yard works with 20, and a random one always suits your bell.

If you're stuck, `hint` names the rolls that keep a *sure win*, one that Wren can't stop, or says
how many turns back you last had one. `undo` takes back your last roll and Wren's reply, until the
game is over. When you leave or lose, you're given the options that lead back in. When you win with
hints or take-backs, you're told how many.

## What's proved
A number of rolls here counts both yours and Wren's.

- Snow on the ground and snow in the ball always make the same total.
- Before the bell, the ball can be rolled exactly when it weighs at most 5 for each pusher. The
  pushers are you, Wren and the children who have left their squares. A ball that's too heavy never
  moves again, and a refused roll changes nothing.
- A roll goes one square the way that it's sent, never straight back or through a wall. It gathers
  that square's snow and child, and touches no other square.
- No yard has the same child twice, and each is always either waiting or pushing. So nobody joins
  twice or goes missing.
- You go first. Each turn is one roll of yours and, unless that ends the game, one of Wren's, both
  as the rules allow. The only other change to a game is to take back a whole turn.
- A game keeps the bell that it began with, and no roll follows it. The count of rolls until the
  bell is always true.
- A finished game has a winner, whose window is fewer steps away. The north-west half of the yard is
  yours.
- Wren always finds a roll, and never throws away a win that can be forced within six rolls. Wren
  lets you force one within six only if every roll would.
- Every yard that you're given can be won by its bell, whatever Wren does. You can't force a win in
  under nine rolls, and no first roll lets Wren force one in the first four. This is checked each
  time that a yard is made, by a search that's proved right, and a yard that fails is thrown away.
- A yard number has the same map with every bell. A bell is refused for a yard exactly when it
  leaves no sure win, and 20 never is.
- The bells that are found for a refusal are exactly those with which that yard starts, lowest
  first.
- A hint finds exactly the rolls that keep a sure win, in the order north, east, south, west. If
  there are none, it counts the turns back to the latest that you began with one.
- If you only make rolls that a hint finds, from the start, there's always another until the game
  is over, and then you've won.
- A take-back puts the whole game as it was when your last turn began: the snow, the children, the
  pushers and the bell. A finished game is never taken back.
- Replaying the rolls that you haven't taken back, in the same yard with the same bell, gives
  exactly the same game. Replaying just the first few gives the start of the turn after them. Rolls
  that are written as letters read back the same.
- Whenever the game waits for you, the last thing printed is the prompt for the game as it stands.

Apart from the last, these rules are about what the game works out. How it reads what you type and
prints its answers is only tested. That includes the numbers in the prompt, the words of a hint, the
message for a refused bell, the turn that's named after a loss, and the yard, bell and rolls in an
offered command line. Nor do the proofs say that the program never crashes, or how long a search
takes.

## What's only tested
- That each yard number finds a yard at all, and gives the same game from one build to the next.
  Five yards are written out, each with a game that wins it. One game in each of yards 0 to 999 is
  compared with a recorded checksum, and `slow/same_games.sh`, which is run by hand, goes on to 9999.
  Yards 0 to 99 have a checksum for each early bell too.
- How many drifts and children a yard has, and that a random one takes thought to win with your
  bell.
- That Wren takes the quickest win, puts off a loss, and otherwise plays for the best lead.
- That a hint takes under a second. `test/hints.sh` times every hint of a won game in 102 yards,
  and in ten yards with each early bell.
- That the message for a refused bell names the bells that work, in under a second.
  `test/refused_bells.sh` tries every bell in 54 yards.
- That an offered command line, when it's run, shows the board that it spoke of.
- That no line on standard output is wider than 80 columns, and offered options are whole on one
  line. The offers are tried with generated bells and rolls, and a yard number of every width.
- Reading your commands and options, and the exit codes. That the game is played in the yard that
  you asked for, or a random one from 1 to 9999, with the bell that you asked for, and goes on until
  it's over or you leave. That `--bell 20` prints the same as no option.
- All that's printed. A referee that knows only what was typed and printed replays whole games. It
  checks every map's squares, the numbers, the choices, the refusals, Wren's rolls and Wren's face,
  the hints, the take-backs and their counts, the result, the names in the thaw and the command
  lines that are offered.
