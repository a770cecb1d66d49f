// Describes the repast after the walk, where every lie is owned up to, with its reason.
import ./band { Corner, Musician, last_corner }
import ./deal { Griefs, Person }
import ./lies { Lie, lies_of }
import ./prose { hanging, heading, paragraphs }
import ./walk { Ending }

pub const guess_prompt = "Name the corner, from 1 to {last_corner}, or pass.\n"
pub const again_prompt = "Walk it again? Yes, no, guests or regulars.\n"

pub fn question() -> Text {
  paragraphs("""
    Afterward, at the repast, the whole band ends up at one table. Miss Odile puts a plate in front
    of you. "And you, baby? Do you know at which corner you were ready?"
    """)
}

pub fn judge(guess: Corner, griefs: Griefs) -> Text {
  paragraphs(
    if guess == griefs.leader {
      "\"That's the one,\" she says. \"Took Ambrose until he was sixty to learn that.\""
    } else if guess < griefs.leader {
      "\"No, baby. You needed longer than that, and there's no shame in it.\""
    } else {
      "\"Sooner than that,\" she says. \"You're stronger than you let yourself know.\""
    }
  )
}

// `number` is the walk's, which picks among each musician's reasons.
pub fn tell(ending: Ending, number: u32) -> Text {
  var text = heading("What everybody needed")
  for who in ending.griefs.band.members { text += confession(:musician(who), ending, number) }
  text
    + confession(:leader, ending, number)
    + paragraphs(
      "The corner to call was {ending.griefs.right_corner()}. You called at {ending.rounds.size}."
    )
}

fn confession(person: Person, ending: Ending, number: u32) -> Text {
  proved require ending.griefs.has(person)

  subject = if person is :musician(who) { "{who.called} was" } else { "You were" }
  title = "{subject} ready at corner {ending.griefs.of(person)}"
  lies = lies_of(person, ending)
  if lies.is_empty() { return paragraphs("{title}, and never told a lie.") }

  reason = if person is :musician(who) { musician_reason(who, number) } else { leader_reason(lies) }
  var text = "{title}.\n"
  for lie in lies {
    text += "    At corner {lie.corner}, said {lie.said} and needed {lie.needed}.\n"
  }

  text + hanging("  ", reason) + "\n"
}

fn leader_reason(lies: [Lie]) -> Text {
  var reasons = List<Str>()
  if lies.any(lie => lie.said > lie.needed) {
    reasons.push("""
      You asked for more than you needed so that nobody else would have to ask. You know who taught
      you that.
      """)
  }

  if lies.any(lie => lie.said < lie.needed) {
    reasons.push("""
      You asked for less than you needed because you had his horn in your hands, and wanted to look
      fit to carry it.
      """)
  }

  reasons.join(" ")
}

fn musician_reason(who: Musician, number: u32) -> Text {
  choices = reasons_of(who).split_text("\n\n")
  choices[Int(number) % choices.size]
}

fn reasons_of(who: Musician) -> Str {
  match who {
    :cleo => """
      "Nobody had asked for enough for you, so I put your blocks on top of mine. I've been carrying
      your stuff home since second grade."

      "I added yours to mine, when nobody else had you covered. You had your shirt buttoned wrong,
      cousin. You still do."

      "He told me in the hospital, 'That one will count everybody else and forget to count
      themselves.' So when the bids ran short, I counted you in with me."
      """
    :royal => """
      "I wasn't going to be the one asking for the most, so I took two off, or as near as I could.
      The bottom of the band holds up the rest. He told me that when I was ten, and I never have set
      it down."

      "If somebody had already asked for as much, fine. If not, I took two off, or as near as I
      could. My daughter was on that sidewalk, and she's never seen me need anything."

      "He called me his rock. In front of people. So I took two off, or as near as I could, sooner
      than be the neediest man on the street. That horn has never been so clean."
      """
    :junie => """
      "He always said a drummer's job is to listen to whoever's playing and back them up. So
      whatever the last person said, I backed them up."

      "Everybody sounded so lonesome saying their number. I thought if I said it too, there'd be two
      of us."

      "It's my first one. I said what the last person said so y'all would think I'd done this
      before. He gave me the handkerchief. He said I'd know what it was for."
      """
    :odile => """
      "I looked at what you needed and asked for one more. They hurried me at my Walter's, and I
      danced before I could. Nobody is going to hurry you."

      "What you needed, and one more for lagniappe. An old lady can be as slow as she likes and
      nobody thinks a thing. I may as well spend it on somebody."

      "Ambrose always asked for one more slow block when there was a young one grieving, and blamed
      his knees. So I took your number and added his."
      """
    :desmond => """
      "I told it true the once, and then I counted two for every block. You all stayed, and sat up
      with him. I didn't like to spend your time on me."

      "I started out honest. Then I saw those old ladies walking in the sun, and began taking off
      two a block. I can do the rest of mine on the interstate."

      "I counted down double. I've been telling everybody how well I'm doing over there, and I
      wanted to look it. I have missed this street every day."
      """
    :tasha => """
      "I wasn't counting mine. I was counting the blocks that one of us would walk alone. He never
      once let a child walk home from practice by themselves."

      "People kept asking how I was, and I couldn't have told them. But I could see how far apart
      you and me were, so I said that. You've got his horn. That makes you my people."

      "He taught me to tune by listening to the gap between two horns, and never mind my own. So I
      bid the gap between us. I wanted to do one thing today just how he showed me."
      """
    :yvette => """
      "Whoever spoke before me, I said what they really needed. Twenty-two years of nights, you
      learn to chart the patient and not what the patient tells you."

      "I gave you the true count for the one just ahead of me. He made me promise to look in on his
      band, and I have never missed my rounds."

      "I spoke up for the one before me, because that I know how to do. You all had him for years,
      and I only had the nights. I didn't like to ask for blocks of my own."
      """
    :alcide => """
      "I said none, unless you had already asked for enough. I had seventy-five years of him. It
      didn't seem right to hold out my plate for more."

      "A banjo doesn't call the tune, cher. He lays out until the leader makes room, and then he
      comes in. Ambrose always made room, so I never learned to ask."

      "At my age, you ask for time and they send for a car. So I'd take no block that you hadn't
      offered. I meant to see him home on my own two feet."
      """
  }
}
