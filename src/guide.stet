// What the player is told about the game.
import ./band { Band, Kind, Musician }
import ./prose { heading, paragraphs }

pub const farewell = "Mind how you go.\n"

pub fn not_understood() -> Text { paragraphs("Nobody quite caught that.") }

pub fn title(number: u32, kind: Kind) -> Text {
  heading("One More Slow Block: {if kind is :guests { "guest walk" } else { "walk" }} {number}")
}

pub fn introduction(band: Band) -> Text {
  paragraphs("""
    Mr. Ambrose Guillory taught band in Treme for forty-one years, and everybody called him Prof.
    Today you lead the band behind his hearse, with his cornet in your hands. It falls to you to
    call the change from dirge to dance.

    At each corner, everyone bids how many more slow blocks they need. Each block you walk takes one
    off what they truly need. Call at the first corner where nobody needs any. That includes you,
    and yours is the one grief you can't see. They can.

    {who_walks(band)}

    Type 'help' for the moves, or 'habits' to recall just how each of them fibs.
    """)
}

pub fn another_walk(last_band: Band, band: Band) -> Text {
  if last_band is :regulars and band is :regulars {
    return paragraphs("""
      It's a day you go back over. The same street, the same five people with the same habits. But
      grief never falls the same way twice.
      """)
  }

  welcome = if band is :regulars { "This time the regulars are all in their places. " } else { "" }
  paragraphs("""
    It's a day you go back over. The same street, but grief never falls the same way twice.

    {welcome}{who_walks(band)}
    """)
}

fn who_walks(band: Band) -> Text {
  if band is :regulars {
    return "They all fib. {hint(:royal)} {hint(:junie)} {hint(:cleo)} {hint(:desmond)}"
  }

  excuses = Musician.all.filter(who => not band.has(who)).filter_map(who => excuse(who))
  """
    This walk has guests sitting in. {excuses.join(" ")}

    The five who walk all fib. {band.members.map(who => hint(who)).join(" ")}
    """
}

// Why a regular isn't playing. Royal and Junie always do, and a guest needs no excuse.
fn excuse(who: Musician) -> Str? {
  match who {
    :cleo => """
      Your cousin Cleo is driving Prof's sisters, who can't walk it, and has asked his granddaughter
      to take her place.
      """
    :odile => """
      Miss Odile has gone ahead to see to the repast, since she trusts nobody else with the potato
      salad.
      """
    :desmond => "The family asked Desmond to be a pallbearer, and that takes both hands."
    :royal | :junie | :tasha | :yvette | :alcide => none
  }
}

fn hint(who: Musician) -> Str {
  match who {
    // Cleo only walks with the regulars, where her hint does for Miss Odile too.
    :cleo => """
      Your cousin Cleo and Miss Odile, who has buried two husbands, may bid high to buy you time.
      """
    :royal => "Royal bids low out of pride, and polishes his horn when he does."
    :junie => "Young Junie echoes whoever spoke last."
    :odile => "Miss Odile, who has buried two husbands, may bid high to buy you time."
    :desmond => "Desmond drove in from Houston last night, and hates to hold anybody up."
    :tasha => """
      Tasha, the granddaughter, minds only the gap between her grief and yours, and may take your
      arm.
      """
    :yvette => "Yvette was Prof's night nurse, and speaks up for whoever went before her."
    :alcide => """
      Mr. Alcide, Prof's oldest friend, asks for nothing unless your raise has made room for him,
      and then he strums.
      """
  }
}

pub const help = """
    pass      Walk one more slow block. A lone 'p' is a pass too.
    back      Take back your last pass, unless people have begun to go home. It
              never undoes a raise, or returns a quiet word.
    raise N   Top the last bid, and walk on. You can't call until those N blocks
              are walked. But when the leader asks for enough, people have less
              reason to fib.
    ask NAME  Challenge a bid with a quiet word, and hear the truth and a memory
              of Prof. You have three for the walk, and time for one at a
              corner. It's still your move afterward. Choose with care: asking
              the wrong people can leave you guessing.
    call      Change from dirge to dance, here. Too soon, and someone drops out.
              Too late, and the crowd has gone home.
    bids      Look back over all the bids so far.
    habits    Recall exactly how each of them fibs. Leave this alone if you'd
              rather work it out.
    quit      Leave the game.

    When a walk is over, 'guests' starts one with guests sitting in, who have
    habits of their own, and 'regulars' starts one without. To begin with
    guests, run the game with --guests.


  """

// This has to say exactly what band.stet does, since a careful player will count on it.
pub fn habits(band: Band) -> Text {
  lead_in = if band is :regulars {
    "You've played beside these people for years."
  } else {
    "You know all five, one way or another."
  }

  paragraphs("""
    {lead_in} When you stop and think:

    {band.members.map(who => habit(who)).join("\n\n")}

    What's left of your raise is the first bid at each corner, up to and including the one where it
    runs out.
    """)
}

fn habit(who: Musician) -> Str {
  match who {
    :cleo => """
      Cleo, if you need any blocks and nobody ahead of her at a corner has asked for as many, adds
      your blocks to her own, and comes up to your shoulder. Otherwise she tells the truth.
      """
    :royal => """
      Royal, if he needs any blocks and nobody ahead of him at a corner has asked for as many, takes
      two off, and polishes his horn. Otherwise he tells the truth. Nobody bids less than none.
      """
    :junie => """
      Junie repeats the last number spoken, even yours, and even from the corner before. When it's
      less than he needs, he reaches for his handkerchief.
      """
    :odile => """
      Miss Odile bids one more than you need, even when you need none, unless her own need is
      greater. If your raise is enough for you, she tells the truth. Her face never tells you a
      thing.
      """
    :desmond => """
      Desmond tells the truth at the first corner, and then counts down two for each block. If your
      raise is enough for him, he tells the truth.
      """
    :tasha => """
      Tasha opens the first corner. At every corner she bids the gap between the corner where she's
      ready and the one where you're ready, even once both have gone by. She takes your arm when
      yours is the later, and at no other time.
      """
    :yvette => """
      Yvette bids the true need of the musician just before her, and has no tell. She never opens a
      corner, and at the first she never follows Royal.
      """
    :alcide => """
      Mr. Alcide always speaks last, and bids none. But when what's left of your raise is enough for
      him, he tells the truth and strums a chord, even at the corner where the raise runs out. With
      no raise standing he never strums.
      """
  }
}
