# Notes

## Open questions about the spec

- **Should Desmond's reasons say "or as near as I could" too?** On `--walk 0` he bids 3, 1 and 0,
  and says that he "counted two for every block", though his last step was one. Only Royal's words
  were to change, so Desmond's stand, as a countdown that ends at none.

## Rules that must always hold

These hold with the regulars, and with every band that has guests.

1. I can find the right corner and my own grief on every walk, without luck, from the screen, three
   quiet words and my raises.
2. The street dances only when I call at the first corner where everyone is ready, me included.
   Any sooner, someone who wasn't ready drops out. Any later, the crowd has gone.
3. Each musician's habit is the same on every walk, and a tell never misleads me.
4. A quiet word always gets me the truth and a memory, and I never get more than three. A truth that
   I paid for stays in `bids` for the whole walk.
5. Nobody tells me my own grief until the walk is over.
6. Every lie is owned up to at the end, with its kind or proud reason. A bid that I challenged counts
   as made, even if I back out of its corner. Any other that I backed out of counts as never made.
7. A move that isn't allowed costs me nothing. Nor does a slip of the keyboard, unless it makes
   another allowed move: `raise 7` for `raise 6` stands.
8. If I go back and pass again, I see the same bids and tells as the first time.
9. Going back never undoes a raise.
10. Nobody owns up to a bid that was true or that they never said, and no line of a musician's list
    appears twice.

## Other rules

- The street has ten corners. Each person is ready somewhere from the 2nd to the 8th, and the right
  corner is never before the 4th. At the 10th you can't walk on.
- The speaking order changes at each corner, but Cleo or Tasha always opens the first.
- A raise binds you: you can't call until its blocks are walked.
- `back` takes back your last pass, and can be repeated. It's refused once the crowd is leaving, at
  a corner that you came to by a raise, and at the first corner. If two apply, the first is given.
- `back` has no short form, isn't offered in "Your move", and is only understood before the call.
- A quiet word doesn't end your turn, and there's one to a corner, however often you come to it.
- A quiet word and its memory stay spent when you back out of their corner. `bids` still lists its
  truth, in corner order, but has no column or speaking order for that corner until you return.
- The repast lists each musician's lies in corner order. If a raise has changed a lie that you
  challenged into another, the challenged one comes first.
- `help` warns that asking the wrong people can leave you guessing.
- Nobody overhears a quiet word, so it changes no later bid.
- On every numbered walk, exactly one person is ready last. The game doesn't say so.
- If several people aren't ready, the one who needs longest drops out.
- The crowd is seen leaving only after the right corner has gone by.
- After the call, you're asked at which corner you were ready. Your answer doesn't change the
  ending.
- A raise that isn't your true need counts as one lie, however long it stands, and gets its reason.
- A musician's reason describes their habit, and not each bid. Royal always says that he "took two
  off, or as near as I could".
- Quitting after the call still tells the reasons. Quitting before it doesn't, and nor does Ctrl-C.
- The next walk has the next number. `yes` keeps its kind, and `guests` or `regulars` chooses one.
  Nothing is saved between runs.
- A number always gives the same walk of each kind, and may be replayed. Its guest walk is dealt
  apart from its walk with the regulars, so one doesn't give the other away.
- Within a run, a musician tells all four of their memories before repeating one, across both kinds
  of walk.
- `bids` shows each corner's speaking order, and each raise as it was made.
- A lone `p` is a pass on the street. At Miss Odile's question it isn't understood, and it takes
  `pass` in full to give up the guess.
- A guest walk has Royal, Junie and Tasha, with any two of Miss Odile, Desmond, Yvette and
  Mr. Alcide. The six bands come up about equally, and are no clue to the right corner.
- Tasha bids the gap between the corner where she's ready and the one where you are ready, even once
  both have gone by. She takes your arm exactly when yours is the later.
- Yvette bids the true need of the musician just before her, and has no tell. She never opens a
  corner, and at the first she never follows Royal.
- Mr. Alcide speaks last, and bids none. When what's left of your raise is enough for him, even at
  the corner where it runs out, he tells the truth and strums. With no raise standing he never does.
- Every guest walk's first screen hints at the habits of its five, and says why the missing regulars
  aren't playing. `habits` gives just those five.
- Nobody who's absent bids, plays in a scene, drops out or is listed at the repast, though Miss
  Odile always asks her question there.
- Asking for someone who's absent says so and costs nothing, even with no quiet word to spend.
- Guests answer to their names and instruments, and Mr. Alcide with or without "Mr" or "Mr.".
