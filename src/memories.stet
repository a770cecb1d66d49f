// The small memories of Prof that a quiet word earns.
import ./band { Musician }
import ./prose { Wording, paragraphs }

// Each musician goes through all of their memories before telling one again.
pub type Memories { next: [Size; Musician.all.size] }

pub fn Memories.new(start: Wording) -> Memories { Memories { next: [start; Musician.all.size] } }

pub fn Memories.tell(edit self, who: Musician) -> Text {
  stories = stories_of(who).split_text("\n\n")
  at = @next[Int(who)] % stories.size
  @next[Int(who)] = at + 1
  paragraphs(stories[at])
}

fn stories_of(who: Musician) -> Str {
  match who {
    :cleo => """
      "I was nine and my arm wouldn't reach sixth position. The other teacher said flute. Prof tied
      a shoelace to the slide and showed me how to throw it and fish it back. I still have the
      shoelace."

      "You remember when you quit, that spring? He set out your chair and your stand every day for
      six weeks. Made us pass the music over it. He never said one word."

      "He came to my wedding and told the band they were rushing. Then he danced with Renee's
      grandmother until they stacked the chairs."

      "He drove that Buick at exactly the tempo of whatever was on the radio. You prayed against
      ballads."
      """
    :royal => """
      "Fifth grade, I was the big boy who broke things. He walked me around the back, opened a case
      and said, 'I have been waiting eleven years for somebody the right size.'"

      "The winter our lights were off, he decided I needed extra lessons. Suppertime, every night,
      at his house. I was thirty before it came to me I was the best player he had."

      "He'd lay his hand flat on the bell while I played. Said he was checking my tone. His hearing
      was about gone by then. That was how he listened."

      "Last month I carried him up his own porch steps. He said, 'Royal, you're dragging.'"
      """
    :junie => """
      "He made me play a whole month on a phone book. I didn't know what it was. He showed me his
      name in it, and said, 'Aim for that.'"

      "I dropped a stick in my first parade, right on Canal Street. He had one up his sleeve. He
      said he'd carried it since 1979 and was glad to be shed of it."

      "He signed my report card where it said guardian, one time Mama was working doubles. Then he
      read it. Then we did fractions with whole notes until dark."

      "My lesson's Thursday at four. I went by last Thursday anyhow. I did my rudiments on the
      steps."
      """
    :odile => """
      "In 1968 a man told him he couldn't bring a girl on the bandstand. Ambrose said that was a
      pity, and started packing up the whole band. I played all night."

      "He asked me to marry him once, on the Algiers ferry. I said no, and he said, 'Well, we still
      have the ride back,' and bought me a snowball."

      "When my Walter passed, Ambrose came and sat on my steps every evening, and didn't knock. Just
      oiled his valves. Those were the best oiled valves in Louisiana."

      "He could not cook. Fifty years that man brought the same potato salad, and fifty years I got
      there early and fixed it. Don't you tell him."
      """
    :desmond => """
      "After the storm he found out where every one of us had landed. I'm in a shelter in Houston,
      and here comes a box of reeds. The note said, 'No excuses.'"

      "He dried the whole band library on his clothesline, a page at a time. I've got the second
      alto part to this hymn. You can see where the water stopped."

      "He called every year on my birthday and played one note down the phone. I had to name it
      before he'd say hello. It was always B flat."

      "I told him I'd quit playing and gone into air conditioning. He said, 'People need both.' Then
      he asked would I come look at his."
      """
    :tasha => """
      "In the band room I had to call him Prof like everybody else, until three-fifteen. At
      three-sixteen he was Pawpaw, and did I want a huckabuck."

      "I cut my teeth on his mouthpiece. I mean really. Mama was horrified. He said he'd seen worse
      embouchures on seniors."

      "I picked trumpet over cornet just to be contrary. He looked it up and down for the longest,
      and said, 'Well, it's family. We'll have to have it in the house.'"

      "He walked me to kindergarten every morning, taking little steps so I could keep up. This past
      year I was the one taking little steps. Neither of us brought it up."
      """
    :yvette => """
      "My first night, he told me his monitor was a quarter tone flat. I said I'd put in a work
      order. He asked after that work order every night for a month."

      "When he couldn't sleep he'd call the roll. Forty-one years of it, by section. He'd stop at
      some child who's a grandfather now, and say, 'I hope he found that shoe.'"

      "He spied this tambourine in my church bag, and wouldn't take his pills until I played it.
      Three in the morning, under a towel, so as not to wake the house. He said I had good time."

      "The last night, I had my fingers on his pulse, and he was tapping on my wrist. I said, 'Who's
      counting who?' He said, 'You're steady. Keep on.'"
      """
    :alcide => """
      "We were seven years old, with one bicycle between us and one cigar box with a wire on it. He
      took the bicycle. Said I had the hands for music. That's the only reason I play."

      "The first job we ever had, they paid us in oysters. Ambrose counted them on the streetcar,
      and rode all the way back about the two that were short."

      "We fell out in 1974 over one chord, and didn't speak for a year. Still went fishing every
      Saturday. I can say it now. It was a diminished, like he said."

      "He rang me every morning at six, to see was I dead. I'd say, 'Not yet,' and we'd hang up.
      I've been up at six all week with my answer ready."
      """
  }
}
