# Reviews

## 2027-01-06, at ab2208b (after `back`)

**No bug found.**

### Tried, on the built program

- 20,000 walks, half of them with guests, played at random: 678,000 lines of passes, raises, `back`,
  quiet words, `bids`, slips and calls. A separate model agreed on every bid, tell, prompt, refusal,
  truth, verdict and listed lie, and on the `bids` table's numbers. No memory came round too soon,
  and no line was over 80 columns.
- By hand: going back at the first corner, the right one, the one after and the gate, under a raise
  and over a quiet word. Also a raise to the gate, and the walk after number 4294967295.
- Huge and signed numbers, bad options, CR LF, NUL, bytes that aren't text, input that can't be
  read, a full disk, the game piped into itself, and Ctrl-D and Ctrl-C in a terminal.
- A line of 40 MB took 0.5 s, and 400,000 lines of pass and back took 2 s.

### For the owner to decide

These look deliberate, but a player could mind them.

1. **A slip in a raise's number can lose the walk.** On `--walk 7`, type `raise 7` for `raise 6`.
   `back` is refused, and so is `call` at corner 7, the right one. The ticket wants raises to stand,
   but rule 7 in NOTES.md says that a slip of the keyboard costs nothing. That's true only of slips
   that aren't another allowed move.
2. **`back` keeps the cost of a quiet word, and hides what it bought.** On `--walk 0`, type `pass`,
   `ask desmond` and `back`. He bid 1, and admits to two. You now have two words and not three, yet
   `bids` leaves out his answer until you return. If you `call` here, the repast says that he "never
   told a lie". The spent word is the open question in NOTES.md.
3. **Asking the wrong people can leave you guessing, and the game doesn't warn you.** On `--walk 4`,
   ask Cleo, Royal and Junie, and only pass. Miss Odile bids 5, 4, 3, 2 and 1. She was ready at
   corner 3, and corner 5 is right, but the screens would be the same if she were ready at 6.
   README.md names this gap.

## 2027-01-06, at 55f7af6 (a second look)

**No bug found.** This review looked where the one above didn't.

### Tried, on the built program

- **Whether a deal gives itself away.** Over 400,000 deals of both kinds, from each end of the
  numbers, griefs showed no link beyond chance to any corner's speaking order, the band, the
  wording, the three walks before, or the other kind's walk of that number. The six bands and the
  five right corners came up evenly.
- **Whether old walks have changed.** On the same random lines, 7,000 walks without `back` printed
  exactly what the build from before `back` prints. Another 7,000 with the regulars, and without
  `bids` or `help`, differed from the build before guests only in the "Walk it again?" line.
- **The words.** I read the scenes, refusals and first screens of all seven bands, and the gestures,
  memories and reasons in the source. No idle gesture reads as a tell, and nobody absent plays.
- **Random walks.** 500 runs got 500 different numbers, and 50 more replayed exactly by `--walk`.
- **A slow player.** Five minutes of silence, output left unread as long, and input that came a byte
  at a time while the game was stopped and continued. Also a hang-up, and Ctrl-D in mid-line.
- **Near misses.** About 30, such as `ask royal junie`, `back 2`, `raise 3.0` and an arrow key. None
  made a move that wasn't meant.

### For the owner to decide

These may be deliberate, and the three above still stand.

1. **Exactly one person is ever ready last, and no page says so.** None of the 400,000 deals had a
   tie for the deepest grief, so a player who notices gets a clue that isn't anybody's habit. On
   `--walk 13`, `ask cleo` shows that you and she are both ready at corner 4, and so 4 can't be
   right. The rule in NOTES.md on who drops out in a tie never comes up in play.
2. **A `p` out of habit gives up the guess at your own grief.** On `--walk 7`, type `p` six times,
   `call` and `p`. The repast tells your corner at once, and there's no way back to the question.
   The prompt does offer a pass, but this is the slip that `back` was added for.
3. **A reason can disagree with the lie listed just above it.** On `--walk 9`, type `pass`, `call`
   and `pass`. Royal "said 0 and needed 1", and explains, "I took two off." NOTES.md names this gap.
