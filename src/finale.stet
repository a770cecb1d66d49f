// Describes what happens when the leader calls the change.
import ./band { Band, Blocks, Musician }
import ./prose { counted, heading, paragraphs }
import ./walk { Ending }

pub fn outcome(ending: Ending) -> Text {
  call = paragraphs("""
    You raise his cornet and call it. Junie throws on his snares, and the hearse goes on alone.
    """)
  match ending.verdict {
    :too_soon(:leader) => heading("Too soon") + call + paragraphs(leader_drops_out(ending))
    :too_soon(:musician(who)) => heading("Too soon") + call + paragraphs(drops_out(who))
    :just_right => heading("The whole street dances") + call + paragraphs(dance(ending.griefs.band))
    :too_late(blocks) => heading("Too late") + call + paragraphs(empty_street(blocks))
  }
}

fn dance(band: Band) -> Text {
  choruses = if band is :regulars {
    "Miss Odile takes a chorus with tears running into her smile. Cleo and Desmond answer her together."
  } else {
    band.members.filter_map(who => chorus(who)).join(" ")
  }

  """
    Royal comes in underneath like a river, and "Didn't He Ramble" goes up with all six of you
    inside it. Every umbrella opens at once. The barber is dancing. The ladies in white are dancing.
    Men who were his worst students in 1985 are buckjumping on top of somebody's porch, and somebody
    is up there with them.

    {choruses} Nobody was hurried and nobody was kept waiting, and for one whole chorus you would
    swear there's a second cornet, just behind the beat, where he always was.
    """
}

// Royal and Junie have had their moment already, and Cleo only walks with the regulars.
table chorus(who: Musician) -> Str? {
  :tasha                    => "Tasha points her bell at the sky, and out comes his phrasing, breath for breath."
  :odile                    => "Miss Odile takes a chorus with tears running into her smile."
  :desmond                  => "Desmond plays as if he had never been away."
  :yvette                   => "Yvette has the tambourine high over her head, off duty at last."
  :alcide                   => "Mr. Alcide comes to the chord he always argued about, and plays it Prof's way."
  :cleo or :royal or :junie => none
}

fn leader_drops_out(ending: Ending) -> Text {
  called_at = ending.rounds.size
  mistake = if ending.griefs.musicians.all(grief => grief <= called_at) {
    "You had counted everybody but yourself."
  } else {
    "You weren't the only one who needed longer."
  }

  """
    The band leaps, and you don't. Four bars in, your lip goes, and you're standing in the street
    with his horn at your side while the tune walks off without you. {mistake} A stranger puts a
    hand on your back and leaves it there.
    """
}

fn drops_out(who: Musician) -> Str {
  match who {
    :cleo => """
      Cleo gets as far as the first big slide, and it comes out as a sob. She waves you all on and
      sits down on a stoop with the trombone across her knees. She had been so busy with your grief
      that nobody saw to hers.
      """
    :royal => """
      Eight bars in, the bottom falls out of the tune. Royal has stepped up on the curb and turned
      to face a fence. "Sticky valve," he says, when someone asks. The band goes on, but nobody can
      dance long without a floor.
      """
    :junie => """
      Junie plays the roll-off perfectly, just as he was taught, and then his sticks stop. He stands
      there, fifteen years old, until his mother comes out of the crowd and unhooks the drum. The
      band keeps time by its own feet.
      """
    :odile => """
      Miss Odile doesn't raise her clarinet. She takes it apart, joint by joint, and walks on behind
      the hearse by herself at the old slow pace. The tune has a hole in the top of it, just her
      size.
      """
    :desmond => """
      When the chorus comes around to the sax, there's nobody in it. Desmond has slipped off down a
      side street, toward where he parked. He didn't want to be any trouble.
      """
    :tasha => """
      Tasha gets the trumpet as far as her lips. Then she sees the hearse turn the corner without
      her, and she's running after it in her good shoes, calling for her Pawpaw to wait. The tune
      goes on with nobody to answer you.
      """
    :yvette => """
      Yvette lifts the tambourine, and it shivers, and she can't make it stop. She presses it flat
      to her chest and steps back among the neighbors. She has been on duty since the night he died,
      and nobody had thought to relieve her.
      """
    :alcide => """
      Mr. Alcide turns to his right to catch the tempo, as he has since he was a boy, and there's
      nobody there. He lays his hand flat across the strings. Somebody brings a folding chair, and
      for once he takes it.
      """
  }
}

fn empty_street(blocks: Blocks) -> Text {
  who_is_left = if blocks == 1 {
    "You can still see the last umbrellas, going home furled."
  } else {
    "The porches are empty and the screen doors shut."
  }

  """
    The band plays it beautifully, but the crowd has drifted home. {who_is_left} You were all ready
    {counted(blocks, "block")} ago. One small girl on a stoop dances the whole tune through, and
    he'd have said that was a full house.
    """
}
