// Describes a walk in progress, from no more than the leader can see.
import ./band { Band, Musician, Need, last_corner }
import ./gestures
import ./prose { Wording, capitalized, counted, hanging, heading, paragraphs }
import ./rounds { Round, View }
import ./walk { Refusal }

data Place { name: Text, sight: Text }

const route: [Place; last_corner] = [
  Place {
    name: "Esplanade",
    sight: """
      The last note of "Just a Closer Walk" goes up into the oaks. The band closes in to talk.
      """,
  },
  Place {
    name: "Barracks",
    sight: "The barber has come out with his customer, half shaved, and both have their hats off.",
  },
  Place {
    name: "Governor Nicholls",
    sight: "The hearse slows at his house. Somebody has set his chair out on the porch.",
  },
  Place {
    name: "Ursulines",
    sight: """
      The ladies of the benevolent society fall in, all in white, their umbrellas still furled.
      """,
  },
  Place {
    name: "St. Philip",
    sight: "Children line the school fence. The band room window is open, the way he kept it.",
  },
  Place {
    name: "Dumaine",
    sight: "Red beans are on somewhere. A bus driver stops, opens her door, and listens.",
  },
  Place {
    name: "St. Ann",
    sight: "The lounge where he played Sundays has hung black crepe over the beer sign.",
  },
  Place {
    name: "Orleans",
    sight: "The grand marshal holds the traffic with one white glove, his hat over his heart.",
  },
  Place {
    name: "Lafitte",
    sight: "The shadows have crossed the street. You can see the cemetery wall.",
  },
  Place { name: "the cemetery gate", sight: "White tombs, and the sexton waiting with his keys." },
]

pub fn place_name(round: Round) -> Str { route[round.corner - 1].name }

pub fn corner(view: View, wording: Wording) -> Text {
  proved require every seat, who in view.round.band.members {
    if view.round.bids[seat].shows_tell { gestures.tell_of(who) is not none }
  }

  round = view.round
  var sight = copy route[round.corner - 1].sight
  if view.is_crowd_leaving { sight += " Behind you, people have begun to slip away home." }

  var text =
    heading("Corner {round.corner} of {last_corner}: {place_name(round)}") + paragraphs(sight)
  if round.promised is some(blocks) {
    remark = if blocks > 0 {
      "Your raise still stands."
    } else {
      "You have walked what you asked for."
    }

    text += bid_line("You, cornet", blocks, remark)
  }

  for seat in round.order {
    (who, bid) = (round.band.members[seat], round.bids[seat])
    gesture = gestures.describe(who, bid, wording + round.corner)  // Each corner gets the next one.
    text += bid_line("{who.called}, {who.instrument}", bid.blocks, gesture)
  }

  text + "\n"
}

fn bid_line(speaker: Str, blocks: Int, gesture: Str) -> Text {
  hanging("  {speaker.pad_end(21)}{"{blocks}".pad_start(2)}  ", gesture)
}

// Offers just the moves that are allowed.
pub fn prompt(view: View) -> Text {
  round = view.round
  var moves = List<Text>()
  if round.blocks_to_gate() > 0 { moves.push("pass") }
  (low, high) = (round.smallest_raise(), round.blocks_to_gate())
  if low == high { moves.push("raise {low}") }
  if low < high { moves.push("raise N ({low} to {high})") }
  if view.words_left > 0 and not view.is_word_spent_here {
    moves.push("ask NAME ({view.words_left} left)")
  }

  if round.blocks_owed() == 0 { moves.push("call") }
  "Your move: {moves.join(", ")}, or help.\n"
}

pub fn raised(blocks: Need) -> Text {
  paragraphs(
    "\"{capitalized(counted(blocks, "more slow block"))},\" you say, and a leader's word is good."
  )
}

pub fn went_back() -> Text { paragraphs("You think better of it.") }

pub fn refused(refusal: Refusal, round: Round) -> Text {
  paragraphs(match refusal {
    :at_the_gate => "There's no more street. All that's left is to call it."
    :raise_too_small | :raise_past_the_gate => raise_range(round)
    :blocks_owed =>
      "You gave your word, and still owe {counted(round.blocks_owed(), "slow block")}."
    :absent(who) => "{who.called} isn't walking today."
    :no_words_left => "You have no quiet words left. You'll have to go by what you see."
    :word_spent_here => "There's only time for one quiet word at a corner."
    :crowd_leaving => "There's no calling them back now."
    :came_by_raise => "You raised to get here, and a leader's word is good."
    :at_the_start => "You haven't walked a block yet."
  })
}

pub fn how_to_raise(round: Round) -> Text { paragraphs(raise_range(round)) }

pub fn raise_range(round: Round) -> Text {
  (low, high) = (round.smallest_raise(), round.blocks_to_gate())
  if low > high {
    return """
      There's no room to raise. It would take {low}, and the street has {counted(high, "block")}
      left.
      """
  }

  choice = if low == high { "only 'raise {low}'" } else { "'raise {low}', up to 'raise {high}'" }
  "A raise has to top the last bid and your own, and end by the gate. Here you can say {choice}."
}

pub fn ask_whom(band: Band) -> Text {
  names = band.members.map(who => who.called)
  paragraphs("Ask whom? There's {names[..4].join(", ")} and {names[4]}.")
}

pub fn asked_yourself() -> Text {
  paragraphs("You're fine. You've been telling everybody so all morning.")
}

pub fn truth(who: Musician, round: Round, need: Need) -> Text {
  proved require round.band.has(who)

  said = round.bid_of(who).blocks
  answer = "\"{capitalized(prose.number_words[need])}"
  paragraphs(
    "You fall in beside {who.called}. "
      + if said == need {
        "{answer}, same as I said.\""
      } else {
        match who {
          :cleo => "{answer}, for me,\" she says. \"Never mind who the rest was for.\""
          :royal => "The polishing stops. {answer},\" he says. \"Keep that to yourself.\""
          :junie => "{answer},\" he whispers. \"I didn't know we could say our own.\""
          :odile => "{answer}, if you mean me,\" she says, and gives you a long look."
          :desmond => "{answer},\" he says. \"But don't hold them up on my account.\""
          :tasha => "{answer},\" she says. \"That's just mine, all by itself.\""
          :yvette => "{answer},\" she says, surprised. \"Nobody ever asks the nurse.\""
          :alcide => "{answer},\" he says at last. \"But I would never have asked for it.\""
        }
      }
  )
}
