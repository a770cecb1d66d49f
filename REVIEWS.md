# Reviews

## 2027-01-06, at ab2208b (after `back`)

**No bug found.**

### Tried, on the built program

- 20,000 walks, half of them with guests, played at random: 678,000 lines of passes, raises, `back`,
  quiet words, `bids`, slips and calls. A separate model agreed on every bid, tell, prompt, refusal,
  truth, verdict and listed lie, and on the `bids` table's numbers. No memory came round too soon,
  and no line was over 80 columns.
- By hand: going back at the first corner, the right one, the one after and the gate, under a raise
  and over a quiet word. Also a raise to the gate, and the walk after number 4294967295.
- Huge and signed numbers, bad options, CR LF, NUL, bytes that aren't text, input that can't be
  read, a full disk, the game piped into itself, and Ctrl-D and Ctrl-C in a terminal.
- A line of 40 MB took 0.5 s, and 400,000 lines of pass and back took 2 s.

### For the owner to decide

These look deliberate, but a player could mind them.

1. **A slip in a raise's number can lose the walk.** On `--walk 7`, type `raise 7` for `raise 6`.
   `back` is refused, and so is `call` at corner 7, the right one. The ticket wants raises to stand,
   but rule 7 in NOTES.md says that a slip of the keyboard costs nothing. That's true only of slips
   that aren't another allowed move.
2. **`back` keeps the cost of a quiet word, and hides what it bought.** On `--walk 0`, type `pass`,
   `ask desmond` and `back`. He bid 1, and admits to two. You now have two words and not three, yet
   `bids` leaves out his answer until you return. If you `call` here, the repast says that he "never
   told a lie". The spent word is the open question in NOTES.md.
3. **Asking the wrong people can leave you guessing, and the game doesn't warn you.** On `--walk 4`,
   ask Cleo, Royal and Junie, and only pass. Miss Odile bids 5, 4, 3, 2 and 1. She was ready at
   corner 3, and corner 5 is right, but the screens would be the same if she were ready at 6.
   README.md names this gap.
