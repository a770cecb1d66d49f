# One More Slow Block

A gentle bluffing game for the terminal. You lead the band behind your old teacher's hearse at a
New Orleans jazz funeral, and have to call the change from dirge to dance. At each corner, five
musicians bid how many more slow blocks they need, and each fibs in a way of their own. The one
grief that you can't see is yours. Call at the first corner where everyone is ready, and the whole
street dances.

    stet build
    tmp/main             # a random walk
    tmp/main --walk 7    # the same walk every time

| Type | To |
|-|-|
| `pass` | Walk one more slow block. |
| `raise 4` | Top the last bid, and promise that many blocks. A long enough raise lets people stop fibbing. |
| `ask royal` | Challenge a bid with one of your three quiet words, for the truth and a memory. |
| `call` | Change from dirge to dance. |
| `bids` | Look back over the bids. |
| `habits` | Recall exactly how each musician fibs, if you'd rather not work it out. |
| `help`, `quit` | |

This gives walk 7 away:

    printf '%s\n' 'ask cleo' pass pass pass pass pass pass call 3 no | tmp/main --walk 7

## What's proved

- Every walk can be read. One way of playing (src/reader.stet), which sees only the bids, the tells
  and three quiet words, always calls the right corner and works out the leader's own grief.
- A call is too soon exactly when someone, you included, isn't ready, and too late exactly when
  everyone was ready a corner before. Whoever drops out wasn't ready.
- Given a musician's need and what they've heard, a tell never misleads: Royal polishes exactly when
  he bids low, Junie holds his handkerchief exactly when his echo is too short for him, and Cleo
  comes to your shoulder exactly when she adds your blocks to hers.
- A quiet word gets the true need, and a walk has no more than three.
- A refused move leaves the walk as it was, and no raise runs past the end of the street.

## What's only tested

- The exact size of the other fibs, and that each musician is given the right facts to bid on. A
  script wins 500 walks of the built program from the screen alone, by the words of `habits`.
- Understanding what you type, and all that's printed: the tells, the memories, the endings, and
  the list of every lie with its reason.
- That no corner is a safe guess, and that five ways of taking the band at its word usually lose.

Each deal is checked as it's made to be of the kind that the proof covers. The griefs are private to
src/walk.stet until the call, which keeps the code that describes the street from showing yours.
