// What each musician is seen doing as they bid. A tell is always worded around the same thing:
// Royal's polishing, Junie's handkerchief, Cleo at your shoulder, Tasha taking your arm, and
// Mr. Alcide's strumming. No other gesture may mention those.
import ./band { Bid, Musician }

pub data Tell {
  summary: Str,   // what follows the musician's name in the legend of `bids`
  gestures: Str,  // the ways of showing it, one to a line
}

// `choice` picks among the gestures, and starts over after the last.
pub fn describe(who: Musician, bid: Bid, choice: Size) -> Text {
  proved require if bid.shows_tell { tell_of(who) is not none }

  gestures = if bid.shows_tell {
    tell_of(who)?.gestures else panic("{who.called} has no tell")
  } else {
    idle(who)
  }

  choices = gestures.lines()
  choices[choice % choices.size]
}

pub fn tell_of(who: Musician) -> Tell? {
  match who {
    :cleo => Tell {
      summary: "at your shoulder",
      gestures: """
        She has drifted up to your shoulder.
        She says it from just behind your shoulder.
        She picks a thread off your shoulder.
        Her slide comes to rest by your shoulder.
        """,
    }
    :royal => Tell {
      summary: "polishing",
      gestures: """
        He polishes the bell with his cuff.
        He breathes on the brass and polishes it.
        "Don't wait on me." He polishes a valve cap.
        He polishes a spot that was already shining.
        """,
    }
    :junie => Tell {
      summary: "at his handkerchief",
      gestures: """
        He twists the handkerchief on his drum.
        His hand has closed on his handkerchief.
        He folds his handkerchief, and refolds it.
        He says it down into his handkerchief.
        """,
    }
    :tasha => Tell {
      summary: "taking your arm",
      gestures: """
        She takes your arm.
        She takes your arm, and matches your step.
        She changes hands on her horn and takes your arm.
        She takes your arm without looking at you.
        """,
    }
    :alcide => Tell {
      summary: "strumming",
      gestures: """
        He strums one soft chord.
        He strums a chord, and lets it ring.
        He nods to you, and strums a chord.
        He strums a chord out of some old waltz.
        """,
    }
    :odile | :desmond | :yvette => none
  }
}

fn idle(who: Musician) -> Str {
  match who {
    :cleo => """
      She empties her spit valve in the gutter.
      She nods to a neighbor on a stoop.
      She works her slide out and back.
      She steps around a pothole she knows well.
      She pushes her cap back off her forehead.
      """
    :royal => """
      He shifts the horn higher on his back.
      He looks down the street after the hearse.
      He touches his cap to a lady in a doorway.
      He lets out a breath you can feel in your feet.
      He wipes the back of his neck.
      """
    :junie => """
      He hitches up his drum strap.
      He tugs at a collar bought to grow into.
      He rolls one stick between his fingers.
      He looks around to see if that was all right.
      He finds his mother in the crowd.
      """
    :odile => """
      She settles her hat, which had not moved.
      Her face is as smooth as a church fan.
      "And I won't be argued with."
      She wets her reed.
      She unwraps a peppermint.
      She watches a pigeon cross the street.
      She smooths her gloves, a finger at a time.
      She hums the alto line under her breath.
      """
    :desmond => """
      He looks at a house that used to be blue.
      He adjusts his neck strap.
      He says it to his shoes.
      Somebody calls him by his boyhood nickname.
      He runs the keys without blowing.
      He reads the street sign like an old letter.
      He steps aside to let a child see.
      He loosens his tie.
      """
    :tasha => """
      She has his way of standing, one foot out.
      She blows a little air through her horn.
      She straightens the picture pinned to her dress.
      An aunt calls her name, and she waves.
      She fingers a scale he gave her, up and back.
      """
    :yvette => """
      She holds the tambourine still against her skirt.
      She squints, unused to so much daylight.
      She has worn her work shoes, and is glad of it.
      She passes a bottle of water down the line.
      She says it the way she'd read out a chart.
      She checks the watch pinned to her lapel.
      She steers an old man into the shade.
      By her clock, it's the middle of the night.
      """
    :alcide => """
      He keeps his good ear toward the hearse.
      He waves away the offer of a folding chair.
      He says something to himself in Creole.
      He rests the banjo on the toe of his shoe.
      He has left room on his right, out of habit.
      """
  }
}
