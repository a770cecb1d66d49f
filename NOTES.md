# Notes

## Rules that must always hold

These hold with the regulars, and with every band that has guests.

1. I can find the right corner and my own grief on every walk, without luck, from the screen, three
   quiet words and my raises.
2. The street dances only when I call at the first corner where everyone is ready, me included.
   Any sooner, someone who wasn't ready drops out. Any later, the crowd has gone.
3. Each musician's habit is the same on every walk, and a tell never misleads me.
4. A quiet word always gets me the truth and a memory, and I never get more than three. A truth that
   I paid for stays in `bids` for the whole walk.
5. Nobody tells me my own grief until the walk is over.
6. Every lie is owned up to at the end, once, with its kind or proud reason. Nobody owns up to a bid
   that was true or that they never said. A bid that I challenged counts as made, even if I back out
   of its corner. Any other that I backed out of counts as never made.
7. A move that isn't allowed costs me nothing. Nor does a slip of the keyboard, unless it makes
   another allowed move: `raise 7` for `raise 6` stands.
8. Going back never undoes a raise. If I go back and pass again, I see the same bids and tells as
   the first time.

## Other rules

### The street

- Each person is ready somewhere from the 2nd corner to the 8th, and the right corner is never
  before the 4th. At the 10th you can't walk on.
- The game doesn't say that exactly one person is ready last.
- The speaking order changes at each corner, but Cleo or Tasha always opens the first.
- `back` can be repeated. It's refused once the crowd is leaving, at a corner that you came to by a
  raise, and at the first corner, and if two apply, the first is given. It has no short form, isn't
  offered in "Your move", and is only understood before the call.
- A quiet word doesn't end your turn, and nobody overhears it. There's one to a corner, however
  often you come to it. If you back out of its corner, its memory stays spent and `bids` still lists
  its truth, in corner order, but has no column or speaking order for that corner until you return.
- `help` warns that asking the wrong people can leave you guessing, and says that a lone `p` is a
  pass, though Miss Odile's question doesn't understand one.

### The repast

- A raise that isn't your true need counts as one lie, however long it stands.
- A musician's reason describes their habit, and not each bid. Royal always says that he "took two
  off, or as near as I could". Desmond doesn't hedge, since a countdown ends at none.
- Ctrl-C ends the game without the reasons, even after the call.

### From walk to walk

- The next walk has the next number. Nothing is saved between runs.
- A number's guest walk is dealt apart from its walk with the regulars, so one doesn't give the
  other away.
- Within a run, a musician tells all four of their memories before repeating one, across both kinds
  of walk.

### Guests

- Tasha bids the gap between the corner where she's ready and the one where you are ready, even once
  both have gone by. She takes your arm exactly when yours is the later.
- Yvette bids the true need of the musician just before her, and has no tell. She never opens a
  corner, and at the first she never follows Royal.
- Mr. Alcide speaks last, and bids none. When what's left of your raise is enough for him, even at
  the corner where it runs out, he tells the truth and strums. With no raise standing he never does.
- Every guest walk's first screen hints at the habits of its five, and says why the missing regulars
  aren't playing.
- Nobody who's absent bids, plays in a scene, drops out or is listed at the repast, though Miss
  Odile always asks her question there. If you ask for one of them you're told so, even with no
  quiet word to spend.
- Guests answer to their names and instruments, and Mr. Alcide with or without "Mr" or "Mr.".
