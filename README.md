# One More Slow Block

This is a gentle bluffing game for one player, at a terminal. You lead the band behind your old
teacher's hearse at a New Orleans jazz funeral, and have to call the change from dirge to dance. At
each corner, five musicians bid how many more slow blocks they need, and each fibs in a way of their
own. The one grief that you can't see is yours. Read them carefully, call at the first corner where
everyone is ready, and the whole street dances.

## How to play

Build the game, and start a walk in one of these ways.

    stet build
    tmp/main             # a random walk
    tmp/main --walk 7    # the same walk every time
    tmp/main --guests    # a walk with guests, which can take --walk too

The street has ten corners, and each block that you walk takes one off what everybody truly needs.
A corner shows the bids in the order that they were made, and what each musician is doing. Some of
those gestures are tells, and a musician's habit is the same on every walk. You answer by typing one
of these lines.

| Type | To |
|-|-|
| `pass`, `p` | Walk one more slow block. |
| `raise 4` | Top the last bid, and walk on. You can't call until you've walked that many blocks. A long enough raise lets some people stop fibbing. |
| `ask royal` | Challenge a bid with one of your three quiet words, for the truth and a memory. |
| `back` | Take back your last pass, unless people have begun to go home. It never undoes a raise, or returns a quiet word. |
| `call` | Change from dirge to dance. |
| `bids` | Look back over the bids, your raises, the speaking order and every truth that you've been told. |
| `habits` | Recall exactly how each of today's five fibs, if you'd rather not work it out. |
| `help`, `?` | List the moves. |
| `quit`, `exit` | Leave the game. |

If you call too soon, someone drops out, and if you call too late, the crowd has gone home. Then, at
the repast, Miss Odile asks at which corner you were ready. Type its number, or `pass` in full to
give up the guess. Your answer doesn't change the ending. Everyone then owns up to their lies, and
says why they told them.

After a walk, `yes` starts another of the same kind, `guests` or `regulars` starts one of the kind
that you name, and `no` ends the game. Once you know the regulars, let guests sit in. Royal and
Junie are then joined by your teacher's granddaughter Tasha, and by any two of Miss Odile, Desmond,
his night nurse Yvette and his oldest friend Mr. Alcide. Whom it's best to ask, and whether to
raise, depends on who has come.

## An example

This plays all of walk 7, and so gives it away.

    printf '%s\n' 'ask cleo' pass pass pass pass pass pass call 3 no | tmp/main --walk 7

After the introduction, it prints the first corner.

    -- Corner 1 of 10: Esplanade -------------------------------------------------

    The last note of "Just a Closer Walk" goes up into the oaks. The band closes
    in to talk.

      Cleo, trombone        8  She has drifted up to your shoulder.
      Desmond, sax          1  He looks at a house that used to be blue.
      Royal, tuba           5  He lets out a breath you can feel in your feet.
      Miss Odile, clarinet  5  She settles her hat, which had not moved.
      Junie, drum           5  He looks around to see if that was all right.

    Your move: pass, raise N (6 to 9), ask NAME (3 left), call, or help.

When Cleo is at your shoulder, she has added your blocks to her own. `ask cleo` gets the truth.

    You fall in beside Cleo. "Six, for me," she says. "Never mind who the rest was
    for."

So two of her eight were for you. You'll be ready at corner 3, and she'll be ready at corner 7.
Nobody on this walk needs longer, so after six passes, `call` is right.

    -- The whole street dances ---------------------------------------------------

You answer Miss Odile with `3`, and the band owns up.

    "That's the one," she says. "Took Ambrose until he was sixty to learn that."

    -- What everybody needed -----------------------------------------------------

    Cleo was ready at corner 7.
        At corner 1, said 8 and needed 6.
        At corner 2, said 6 and needed 5.
      "I added yours to mine, when nobody else had you covered. You had your shirt
      buttoned wrong, cousin. You still do."

## What's proved

`stet prove --thorough` proves these for every walk, with the regulars and with all six guest bands.
They're about the game's moves and numbers, and not about the words that stand for them.

- **Every walk can be read.** One way of playing (src/reader.stet) always calls the right corner and
  works out your own grief, from just the bids, tells, speaking orders and quiet words. It uses a
  quiet word at each of the first three corners. With the regulars it asks Cleo, Miss Odile and
  Junie. With guests, whom it asks depends on who walks and on whom Yvette follows. When Mr. Alcide
  walks, it raises one in place of each pass. It never goes back. Played otherwise, a walk may leave
  you guessing.
- **The call is judged rightly.** It's too soon exactly when someone, you included, isn't ready.
  Then whichever of you six needs longest drops out. It's too late, and the crowd is leaving,
  exactly when everyone was ready a corner before. The count of blocks by which it's late is right.
- **The habits hold.** At every corner of every walk, after any raises, each bid and each tell is
  exactly what src/habits.stet says. The guests also keep to its rules on who speaks when.
- **A quiet word gets the true need,** and a walk has no more than three. Going back returns none.
  The walk keeps each truth, with the bid that was challenged, whatever moves you make afterward.
- **Going back undoes one pass, and never a raise.** It's allowed exactly when you came by a pass
  and the crowd isn't leaving. It drops the corner that you're at, keeps the earlier ones as they
  were, and lets you off no block that you promised.
- **Passing again gives the same bids and tells.** At any corner, they and the speaking order depend
  only on which walk it is and on the raises that you've made so far.
- **Until the call, the answer to a line depends only on what you can see.** That's who walks, the
  speaking order, the bids and tells, your moves, the truths and memories that you've been told, and
  the crowd. The walk's number also picks among wordings.
- **Every lie is found.** Each musician's list for the repast has every bid that wasn't their true
  need, and nothing else. Yours has every raise that wasn't your true need. A bid that you backed
  out of counts only if you challenged it. Each list is in corner order, with a challenged lie first
  at its corner, and has no line twice.
- **Exactly one person is ready last,** on every numbered walk.
- **A line that isn't understood as an allowed move costs nothing.** It leaves the whole game as it
  was, and one that is understood as an allowed move is never ignored. No raise runs past the end of
  the street.
- **No walk's number and no typed line can crash the game,** short of running out of memory. Every
  number gives a walk that these proofs cover.

The compiler also checks that only src/game.stet can look up a walk's griefs by its number
(package.stet). No rule rests on a check at run time.

## What's only tested

`stet test --thorough --scripts` tries these on examples and on generated walks.

- **A line makes the move that you meant.** The tests try every one-letter slip in eight typical
  moves, and every lone ASCII key at Miss Odile's question.
- **The screen puts each result into the right words.** Each scene, gesture, memory and reason
  belongs to the right person and has the right numbers in it, and a refusal gives the right reason.
  `bids` prints every truth, and the repast prints every lie that was found. On generated walks, the
  corners, the `bids` table and the game's answers are compared whole.
- **The screen shows enough to win by,** and the `habits` page says what src/habits.stet does. A
  script wins 500 walks with the regulars and 1,500 with guests, from the built program's screen
  alone, by the words of that page.
- **The screen shows no more than that.** A walk's first screen gives nothing more away, and the
  game never works out a hint from what you've seen.
- **The words are about today's five,** on the first screen, in `habits`, in the dance and at the
  repast. A change in the kind of walk doesn't make anyone repeat a memory.
- **A musician's reason fits the numbers listed above it,** by the test's own reading of it. That
  leaves out Junie's and Yvette's, which go by a neighbor's numbers.
- **The reasons are told once** when you guess, pass, quit or end the input after the call, and not
  at all if you leave before it.
- **The deals are fair.** No corner is a safe guess, the speaking order varies, and five ways of
  taking the band at its word usually lose. The six guest bands come up about equally, and are no
  clue to the right corner.
- **You get the walk that you asked for.** `yes`, `guests` and `regulars` start the right one, and
  the first 1,000 numbers keep their deals.
- **Lost output is reported.** If the game prints to a full disk, it says so and exits with code 1.

Nothing checks that who walks or who speaks when is no clue to any one person's grief, that a reason
is kind, or that the prose is true to New Orleans.
