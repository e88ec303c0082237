# The Last Snow Day

A small board game for the terminal. It's your last winter at this school, and there's one snowball
for everybody. You and Wren, from the other class, take turns rolling it one square. It gathers
snow and children as it goes, and once it's too heavy for the hands behind it, the nearer window
wins.

    stet release -o out/snowday    # builds it
    out/snowday                    # plays a random yard
    out/snowday --yard 1           # plays this one

```
   YOUR WINDOW
  +-[_|_]------------------------------------------------+
  | ^9^       2 Hana  ^9^       2 Milo   1     :  2      |    N
  |                                    . . . . :         |  W + E
  |  1        1        2        2     :  1        2 Dev  |    S
  |                           . . . . :                  |
  | ^7^      ^9^       2     : (@)       1        3      |
  |                  . . . . :                           |
  |  3        2 Cleo:  1        1        1        1      |
  |         . . . . :                                    |
  |  2 Finn:  2 Kofi   3       ^7^       3 Elif   1 Lena |
  +------------------------------------------------[_|_]-+
                                            WREN'S WINDOW
Pushers: 2, needed: 1. The ball weighs 1, and they can move 10.
Snow: 83 on the ground + 1 in the ball = 84.
Steps to your window: 5, to Wren's: 4. Rolls until the bell: 20.
```

## How to play
Type `n`, `e`, `s` or `w` and press Enter, or `help` or `quit`.

- You go first. The ball `(@)` goes any way but straight back, where the pushers `ooo` are standing.
- It takes all the snow on the square that it rolls onto, and a child who's there joins the push.
- Each pusher can move 5 snow. You and Wren both push, whoever is steering.
- It stops for good when it needs more pushers than it has, or at the bell, after 20 rolls in all.
- The window that's fewer steps away wins. Your side is above the dots, and there are no ties.

So steer toward friends to keep it going, or into a drift `^9^` to strand it. Wren looks six rolls
ahead, and can't keep a straight face. Every yard can be won.

## What's proved
- Snow on the ground and snow in the ball always make the same total.
- Before the bell, there's a roll to make exactly when there are enough pushers. A ball that's too
  heavy never moves again, and a refused roll changes nothing.
- A roll goes one square, never straight back, and passes the turn. It gathers that square's snow
  and child, and touches no other square.
- No roll follows the twentieth. A finished game has a winner, whose window is strictly nearer.
- Wren finds a roll whenever the game goes on, and it's one that the rules allow.

## What's only tested, or checked as it runs
- That a yard can be won is checked by a search to the end of the game, each time that one is made.
  That search is only tested, against a plain one.
- That Wren takes any sure win within six rolls, and avoids any loss within six that can be avoided,
  is tested against a plain search too.
- The proofs take the yard's layout as given: which way is north, where the walls and windows are,
  and how steps are counted. That's only tested, and so is counting the pushers.
- Reading your commands and all that's printed are only tested, including that both numbers are shown
  at every roll and prompt. A referee that reads nothing but the output replays whole games.
