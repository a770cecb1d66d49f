# One More Slow Block

A gentle bluffing game for the terminal. You lead the band behind your old teacher's hearse at a
New Orleans jazz funeral, and have to call the change from dirge to dance. At each corner, five
musicians bid how many more slow blocks they need, and each fibs in a way of their own. The one
grief that you can't see is yours. Call at the first corner where everyone is ready, and the whole
street dances.

    stet build
    tmp/main             # a random walk
    tmp/main --walk 7    # the same walk every time
    tmp/main --guests    # a walk with guests, which can take --walk too

Once you know the regulars, let guests sit in. Royal and Junie are then joined by Prof's
granddaughter Tasha, and by any two of Miss Odile, Desmond, his night nurse Yvette and his oldest
friend Mr. Alcide. Whom it's best to ask, and whether to raise, depends on who has come.

| Type | To |
|-|-|
| `pass`, `p` | Walk one more slow block. After the call, only `pass` in full gives up the guess at your own grief. |
| `back` | Take back your last pass, unless people have begun to go home. It never undoes a raise, or returns a quiet word. |
| `raise 4` | Top the last bid, and promise that many blocks. A long enough raise lets people stop fibbing. |
| `ask royal` | Challenge a bid with one of your three quiet words, for the truth and a memory. |
| `call` | Change from dirge to dance. |
| `bids` | Look back over the bids, your raises, the speaking order and every truth that you've been told. |
| `habits` | Recall exactly how each of today's five fibs, if you'd rather not work it out. |
| `yes`, `guests`, `regulars` | After a walk, start the next one, of the same kind or the kind that you name. |
| `help`, `quit` | |

This gives walk 7 away:

    printf '%s\n' 'ask cleo' pass pass pass pass pass pass call 3 no | tmp/main --walk 7

## What's proved

The proofs are about the game's rules and numbers, with the regulars and with all six guest bands.
That a line you type makes the move you meant, and that the screen puts the result into the right
words, is only tested.

- **Every walk can be read.** One way of playing (src/reader.stet) always calls the right corner and
  works out your own grief, from just what a player sees and hears. It uses a quiet word at each of
  the first three corners. With the regulars it asks Cleo, Miss Odile and Junie. With guests, whom
  it asks depends on who walks and on whom Yvette follows. When Mr. Alcide walks, it raises one in
  place of each pass. It never goes back. Played otherwise, a walk may leave you guessing.
- **The call is judged rightly.** It's too soon exactly when someone, you included, isn't ready.
  Then whichever of you six needs longest drops out. It's too late, and the crowd is leaving,
  exactly when everyone was ready a corner before. A late call is told how many blocks late it was.
- **The habits hold.** At every corner of every walk, after any raises, each bid and each tell is
  exactly what src/habits.stet says, so a tell never misleads. The guests also keep to its rules on
  who speaks when. That the `habits` page says the same is only tested.
- **A quiet word gets the true need,** and a walk has no more than three. Going back returns none.
  The walk keeps each truth, with the bid that was challenged, whatever moves you make afterward.
  That `bids` prints them all is only tested.
- **Going back undoes one pass, and never a raise.** It's allowed exactly when you came by a pass
  and the crowd isn't leaving. It drops the corner that you're at, keeps the earlier ones as they
  were, and lets you off no block that you promised. Which refusal you're given is only tested.
- **Passing again gives the same bids and tells.** At any corner, they and the speaking order depend
  only on which walk it is and on the raises that you've made so far.
- **Until the call, the game's answers depend only on what you can see.** That's who walks, the
  speaking order, the bids and tells, your moves, the quiet words and the crowd. The walk's number
  also picks among wordings. It isn't proved that who walks and who speaks when are no clue to a
  grief. That a walk's first screen gives nothing more away, and that the game never works out a
  hint from what you've seen, is only tested.
- **Every lie is found.** Each musician's list for the repast has every bid that wasn't their true
  need, and nothing else. Yours has every raise that wasn't your true need. A bid that you backed
  out of counts only if you challenged it. Each list is in corner order, with a challenged lie first
  at its corner, and has no line twice.
- **Exactly one person is ready last,** on every numbered walk.
- **A slip costs nothing, unless it makes another allowed move,** as `raise 7` for `raise 6` can.
  A line that isn't an allowed move, such as asking for someone who's absent, leaves the whole game
  as it was. An allowed move is never ignored. No raise runs past the end of the street.
- **No walk's number and no typed line can crash the game,** short of running out of memory. Every
  number gives a walk that these proofs cover.

The compiler also checks that only src/game.stet can look up a walk's griefs by its number
(package.stet). No rule rests on a check at run time.

## What's only tested

- All the words that are printed: that each scene, memory and reason belongs to the right person,
  and has the right numbers in it. On generated walks, the corners, the `bids` table and the game's
  answers are compared whole, and what the call's scene says about who was ready is checked.
- That the screen shows enough to win by. A script wins 500 walks with the regulars and 1,500 with
  guests, from the built program's screen alone, by the words of `habits`.
- That the first screen, `habits`, the dance and the repast are about today's five, and that
  memories aren't repeated across the two kinds of walk.
- That the six guest bands come up about equally and are no clue to the right corner, that `yes`,
  `guests` and `regulars` start the right walk, and that the first 1,000 numbers keep their deals.
- That a musician's reason fits the numbers listed above it, apart from Junie's and Yvette's, which
  go by a neighbor's. The test has its own reading of each reason.
- Understanding what you type, including every one-letter slip in eight typical moves, and every
  lone ASCII key at Miss Odile's question.
- That the reasons are told once when you guess, pass, quit or end the input after the call, and not
  at all if you leave before it.
- That no corner is a safe guess, that the speaking order varies, and that five ways of taking the
  band at its word usually lose.

Nothing checks that the speaking order is no clue to anyone's grief, that a reason is kind, or that
the prose is true to New Orleans.
