# One More Slow Block

A gentle bluffing game for the terminal. You lead the band behind your old teacher's hearse at a
New Orleans jazz funeral, and have to call the change from dirge to dance. At each corner, five
musicians bid how many more slow blocks they need, and each fibs in a way of their own. The one
grief that you can't see is yours. Call at the first corner where everyone is ready, and the whole
street dances.

    stet build
    tmp/main             # a random walk
    tmp/main --walk 7    # the same walk every time

| Type | To |
|-|-|
| `pass` | Walk one more slow block. |
| `raise 4` | Top the last bid, and promise that many blocks. A long enough raise lets people stop fibbing. |
| `ask royal` | Challenge a bid with one of your three quiet words, for the truth and a memory. |
| `call` | Change from dirge to dance. |
| `bids` | Look back over the bids. |
| `habits` | Recall exactly how each musician fibs, if you'd rather not work it out. |
| `help`, `quit` | |

This gives walk 7 away:

    printf '%s\n' 'ask cleo' pass pass pass pass pass pass call 3 no | tmp/main --walk 7

## What's proved

- **Every walk can be read.** On every deal, one way of playing (src/reader.stet) calls the right
  corner and works out your own grief. It's given only the bids, the tells and three quiet words,
  and src/careful_walk.stet is proved to make just the moves that it chooses. It reads them as
  data, and not from the screen.
- **The call is judged rightly.** It's too soon exactly when someone, you included, isn't ready.
  Whoever needs longest drops out, and in a tie it isn't you. It's too late, and the crowd is
  leaving, exactly when everyone was ready a corner before, and the verdict counts the blocks since
  they first were. The scene that's printed for a verdict is only tested.
- **The habits hold.** At every corner of every walk, after any raises, each bid and each tell is
  exactly what src/habits.stet says, so a tell never misleads. That the `habits` page says the
  same, and that a tell is printed when it's shown, is only tested.
- **A quiet word gets the true need,** and a walk has no more than three. Printing that need, and a
  memory with it, is only tested.
- **No answer before the call depends on a grief that you can't see.** Two games that have shown you
  the same things, and use the same choice of wording, answer any line in the same words, whatever
  their numbers and griefs. Only the next corner's bids, the crowd or a quiet word can tell them
  apart. This leaves out a walk's first screen, and a hint that's worked out from what you've
  already seen. Those are only tested.
- **Every lie is found.** The list that's made for each person, you included, has every bid or raise
  that wasn't their true need, and nothing else. Printing it, with its reason, is only tested.
- **A slip costs nothing.** A line that isn't understood as an allowed move leaves the whole game as
  it was, and an allowed move is never ignored. No raise runs past the end of the street. Which
  lines are understood as which moves is only tested.
- **No walk's number and no typed line can crash the game,** short of running out of memory. Every
  number gives a deal of the kind that these proofs cover.

The compiler also checks that the code which describes the street is handed no griefs, and that only
src/game.stet turns a walk's number into its deal (package.stet). No rule rests on a check at run
time.

## What's only tested

- All the words that are printed: that each scene, memory and reason belongs to the right person,
  and has the right numbers in it. On generated walks, the corners, the `bids` table and the game's
  answers are compared whole, so that nothing can be slipped into them.
- That the screen shows enough to win by. A script wins 500 walks of the built program from the
  screen alone, by the words of `habits`.
- Understanding what you type, including every one-letter slip in six typical moves.
- That the reasons are told once however you go on from the call, and not at all if you leave before.
- That no corner is a safe guess, that the speaking order varies, and that five ways of taking the
  band at its word usually lose.

Nothing checks that a reason is kind, or that the prose is true to New Orleans.
