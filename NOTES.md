# Notes

## Open questions about the spec

- **Does a raise bind you?** The spec doesn't say what a raise does. Here it's a promise: you can't
  call until those blocks are walked. In return, those whom it covers can stop fibbing.
- **Does a quiet word use up your turn?** Here it doesn't, but there's only one at each corner.
- **Does "careful reading" include the quiet words?** Here it does. A player who wastes them, or
  raises past the right corner, may be left guessing. With no quiet words, about one walk in three
  leaves the corner in doubt. Without asking Cleo at the first corner, 2 to 5 in 100 leave your own
  grief in doubt.
- **Should `bids` show the speaking order?** Here it doesn't, though three habits depend on it. It
  also shows a raise only as what's left of it at the corners that follow.
- **Should a lone `p` be a pass?** Here it is, so that one stray key and Enter walks a block.
- **Is replaying a walk cheating?** Here it's allowed. A walk's number is on its first screen, so
  you can learn your grief by finishing that walk in another run.

## Rules that must always hold

1. If I read carefully, I can find the right corner and my own grief on every walk, without luck.
2. The street dances only when I call at the first corner where everyone is ready, me included.
   Any sooner, someone who wasn't ready drops out. Any later, the crowd has gone.
3. Each musician's habit is the same on every walk, and a tell never misleads me.
4. A quiet word always gets me the truth and a memory, and I never get more than three.
5. Nobody tells me my own grief until the walk is over.
6. Every lie is owned up to at the end, with its kind or proud reason.
7. A slip of the keyboard, or a move that isn't allowed, costs me nothing.

## Other rules

- The street has ten corners. Each person is ready somewhere from the 2nd to the 8th, and the right
  corner is never before the 4th. At the 10th you can't walk on.
- The speaking order changes at each corner, but Cleo always opens the first.
- Nobody overhears a quiet word, so it changes no later bid.
- If several people aren't ready, the one who needs longest drops out, and in a tie it isn't you.
- The crowd is seen leaving only after the right corner has gone by.
- After the call, you're asked at which corner you were ready. Your answer doesn't change the ending.
- A raise that isn't your true need counts as one lie, however long it stands, and gets its reason.
- A musician's reason describes their habit, and not each bid. Royal says that he took two off even
  if he only needed one.
- Quitting after the call still tells the reasons. Quitting before it doesn't, and nor does Ctrl-C.
- The next walk has the next number. Nothing is saved between runs.
- Within a run, a musician tells all four of their memories before repeating one.
