# The Last Snow Day

This is a small board game for one player at a terminal. It's your last winter at this school, and
there's one snowball for everybody. You and Wren, a computer rival from the other class, take turns
rolling it one square. It gathers snow and children as it goes, and once it's too heavy for the
hands behind it, the class whose window is nearer wins.

## Building it
`stet build` gives you a game in about half a minute, as `tmp/main`. That's all you need to play.

`stet release -o out/snowday` builds the same game for shipping. It takes about five minutes,
because it first proves every claim and runs the tests in full.

## A first roll
Run `tmp/main --yard 1`. It prints the rules, a map of the yard, and what each roll would gather.

```
THE LAST SNOW DAY (yard 1)

It's your last winter at this school, and there's one snowball for everybody.
Your class wants it outside their window. Wren's class wants it outside theirs.

You and Wren take turns to roll it one square, any way but straight back.
It gathers the snow that it rolls onto, and whoever stands there joins the push.
Each pusher can move 5 snow. When the ball is too heavy, or the bell rings,
it stops for good, and the nearer window wins. Your side is above the dots.

  (@) the ball   ooo the pushers   2 snow   ^8^ a deep drift   _ bare ground

Type n, e, s or w to roll, or hint, undo, help or quit.

   YOUR WINDOW
  +-[_|_]------------------------------------------------+
  | ^9^       2 Hana  ^9^       2 Milo   1     :  2      |    N
  |                                    . . . . :         |  W + E
  |  1        1        2        2     :  1        2 Dev  |    S
  |                           . . . . :                  |
  | ^7^      ^9^       2     : (@)       1        3      |
  |                  . . . . :                           |
  |  3        2 Cleo:  1        1        1        1      |
  |         . . . . :                                    |
  |  2 Finn:  2 Kofi   3       ^7^       3 Elif   1 Lena |
  +------------------------------------------------[_|_]-+
                                            WREN'S WINDOW
Pushers: 2, needed: 1. The ball weighs 1, and they can move 10.
Snow: 83 on the ground + 1 in the ball = 84.
Steps to your window: 5, to Wren's: 4. Rolls until the bell: 20.

  n  north  +2 snow        Pushers: 2, needed: 1
  e  east   +1 snow        Pushers: 2, needed: 1
  s  south  +1 snow        Pushers: 2, needed: 1
  w  west   +2 snow        Pushers: 2, needed: 1
Which way? (Pushers: 2, needed: 1)
```

Type `w` and press Enter. You roll the ball west, Wren replies, and the map shows where it is now.

```
You roll it west, through 2 snow. Pushers: 2, needed: 1.
Wren rolls it south, through 1 snow. Pushers: 2, needed: 1.

   YOUR WINDOW
  +-[_|_]------------------------------------------------+
  | ^9^       2 Hana  ^9^       2 Milo   1     :  2      |    N
  |                                    . . . . :         |  W + E
  |  1        1        2        2     :  1        2 Dev  |    S
  |                           . . . . :                  |
  | ^7^      ^9^      ooo    :  _        1        3      |
  |                  . . . . :                           |
  |  3        2 Cleo: (@)       1        1        1      |
  |         . . . . :                                    |
  |  2 Finn:  2 Kofi   3       ^7^       3 Elif   1 Lena |
  +------------------------------------------------[_|_]-+
                                            WREN'S WINDOW
Pushers: 2, needed: 1. The ball weighs 4, and they can move 10.
Snow: 80 on the ground + 4 in the ball = 84.
Steps to your window: 5, to Wren's: 4. Rolls until the bell: 18.

  e  east   +1 snow        Pushers: 2, needed: 1
  s  south  +3 snow        Pushers: 2, needed: 2
  w  west   +2 snow, Cleo  Pushers: 3, needed: 2
Which way? (Pushers: 2, needed: 1)
```

Type `quit` to leave. The game tells you how to come back.

```
You go in to warm your hands. To start this yard again, use --yard 1.
To go on from here, use --yard 1 --rolls w.
```

## How to play
Type `n`, `e`, `s` or `w` to roll the ball north, east, south or west.

- You go first. The ball goes any way but into a wall or straight back, where the pushers stand.
- It takes all the snow on the square that it rolls onto, and a child who's there joins the push.
- Each pusher can move 5 snow. You and Wren both push, whoever is steering.
- It stops for good when it needs more pushers than it has, or when the bell rings. That's usually
  after 20 rolls, counting both yours and Wren's.
- The window that's fewer steps away wins. Your side is above the dots, and there are no ties.

So steer toward friends to keep it going, or into a drift to strand it. Wren looks six rolls ahead,
and can't keep a straight face.

Every game begins with a *sure win* for you, one that Wren can't stop. If you're stuck, `hint` names
the rolls that keep a sure win, or says how many turns back you last had one. `undo` takes back your
last roll and Wren's reply, and works as far back as the start, until the game is over. `help`
prints the rules again.

When you leave or lose, you're given the options that lead back in. When you win with hints or
take-backs, you're told how many.

### Options
- `--yard 1` plays the yard with that number. Without it, you get a random yard from 1 to 9999, and
  the title shows its number.
- `--bell 10` rings the bell early, for a short break. You can choose 10, 12, 14, 16, 18 or 20.
- `--rolls ww` makes your first rolls for you, and needs `--yard`.

### Limits
- **Most yards that you ask for by number are easy.** Of the first 300, 260 can be won just by
  heading for your window, as in `--yard 1 --rolls wwwnn`. A random yard can't be won that way.
- **So random yards come round again soon.** Only those that take thought with your bell are drawn.
  That's 1,502 yards with the usual bell, and just 378 with `--bell 10`, where you're likely to meet
  one twice within 25 games.
- **Some yards refuse an early bell.** A yard number gives the same map whatever the bell, but an
  early bell leaves some maps with no sure win, such as yard 11. Then the game doesn't start, and
  names the bells that do work there. Every yard works with 20, and a random one always suits your
  bell.

## What's proved and what's only tested
A proof covers every game, and a test covers only the games that it tries. The proofs are mostly
about what the game works out, and not how it reads or prints. They don't say that the program never
crashes, or that a search ends in good time. A number of rolls here counts both yours and Wren's.

### The ball and the children
These rules are proved:
- Snow on the ground and snow in the ball always make the same total.
- Before the bell, the ball can be rolled exactly when it weighs at most 5 for each pusher. The
  pushers are you, Wren and the children who have left their squares. A ball that's too heavy never
  moves again, and a refused roll changes nothing.
- A roll goes one square the way that it's sent, never straight back or through a wall. It gathers
  that square's snow and child, and touches no other square.
- No yard has the same child twice, and each is always either waiting or pushing. So nobody joins
  twice or goes missing.

### Turns, Wren and the result
These rules are proved:
- You go first. Each turn is one roll of yours and, unless that ends the game, one of Wren's, both
  as the rules allow. The only other change to a game is to take back a whole turn.
- Wren always finds a roll, and never throws away a win that can be forced within six rolls. Wren
  lets you force one within six only if every roll would.
- A game keeps the bell that it began with, and no roll follows it. The count of rolls until the
  bell is always true.
- A finished game has a winner, whose window is fewer steps away. The north-west half of the yard is
  yours.

It's only tested that Wren takes the quickest win, puts off a loss, and otherwise plays for the best
lead, and that a game goes on until it's over or you leave.

### Yards and bells
These rules are proved:
- Every yard that you're given can be won by its bell, whatever Wren does. You can't force a win in
  under nine rolls, and no first roll lets Wren force one in the first four. This is checked each
  time that a yard is made, by a search that's proved right, and a yard that fails is thrown away.
- A yard number has the same map with every bell. A bell is refused for a yard exactly when it
  leaves no sure win, and 20 never is.
- The bells that are found for a refusal are exactly those with which that yard starts, lowest
  first.

These are only tested:
- Each yard number finds a yard, and gives the same game from one build to the next. Five yards are
  written out, each with a game that wins it. One game in each of yards 0 to 999 is compared with a
  recorded checksum, and yards 0 to 99 have one for each early bell too. `slow/same_games.sh`, which
  is run by hand, goes on to 9999.
- A yard has the right number of drifts and children, and a random one takes thought to win with
  your bell.
- The message for a refused bell names the bells that were found, in under a second.
  `test/refused_bells.sh` tries every bell in 54 yards.

### Hints and take-backs
These rules are proved:
- A hint finds exactly the rolls that keep a sure win, in the order north, east, south, west. If
  there are none, it counts the turns back to the latest that you began with one.
- If you only make rolls that a hint finds, from the start, there's always another until the game
  is over, and then you've won.
- A take-back puts the whole game as it was when your last turn began: the snow, the children, the
  pushers and the bell. A finished game is never taken back.

The words of a hint, and the counts of hints and take-backs, are only tested. So is the rule that a
hint takes under a second. `test/hints.sh` times every hint of a won game in 102 yards, and in ten
yards with each early bell.

### Options, and those that you're offered
These rules are proved:
- Replaying the rolls that you haven't taken back, in the same yard with the same bell, gives
  exactly the same game. Replaying just the first few gives the start of the turn after them.
- Rolls that are written as letters read back the same.

These are only tested:
- The game is played in the yard that you asked for, or else a random one from 1 to 9999, and with
  the bell that you asked for. `--bell 20` prints the same as no option, and a wrong option is
  refused.
- An offered command line has the right yard, bell and rolls, so that it shows the board that it
  spoke of. The right turn is named after a loss.
- Offered options are whole on one line. That's tried with generated bells and rolls, and a yard
  number of every width.

### What you type and what's printed
It's proved that whenever the game waits for you, the last thing printed is the prompt for the game
as it stands.

The rest is only tested, including the numbers in that prompt, the reading of your commands, the
exit codes, and the rule that no line on standard output is wider than 80 columns. A referee that
knows only what was typed and printed replays whole games. It checks every map's squares, the
numbers, the choices, the refusals, Wren's rolls and Wren's face, the hints, the take-backs and
their counts, the result, the names in the thaw and the command lines that are offered.
