// What the player is told about the game.
import ./prose { heading, paragraphs }

pub const farewell = "Mind how you go.\n"

pub fn title(number: u32) -> Text { heading("One More Slow Block: walk {number}") }

pub fn introduction() -> Text {
  paragraphs("""
    Mr. Ambrose Guillory taught band in Treme for forty-one years, and everybody called him Prof.
    Today you lead the band behind his hearse, with his cornet in your hands. It falls to you to
    call the change from dirge to dance.

    At each corner, everyone bids how many more slow blocks they need. Each block you walk takes one
    off what they truly need. Call at the first corner where nobody needs any. That includes you,
    and yours is the one grief you can't see. They can.

    They all fib. Royal bids low out of pride, and polishes his horn when he does. Young Junie
    echoes whoever spoke last. Your cousin Cleo and Miss Odile, who has buried two husbands, may bid
    high to buy you time. Desmond drove in from Houston last night, and hates to hold anybody up.
    """)
}

pub fn another_walk() -> Text {
  paragraphs("""
    It's a day you go back over. The same street, the same five people with the same habits. But
    grief never falls the same way twice.
    """)
}

pub const help = """
    pass      Walk one more slow block.
    raise N   Top the last bid, and walk on. You can't call until those N blocks
              are walked. But when the leader asks for enough, people have less
              reason to fib.
    ask NAME  Challenge a bid with a quiet word, and hear the truth and a memory
              of Prof. You have three for the walk, and time for one at a
              corner. It's still your move afterward.
    call      Change from dirge to dance, here. Too soon, and someone drops out.
              Too late, and the crowd has gone home.
    quit      Leave the game.


  """
