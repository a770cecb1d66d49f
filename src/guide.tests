import ./deal { Deal }
import ./sample { pass_until, unwrapped }
import ./walk { Walk }

// The proofs hold the band to habits.stet, but nothing can prove what English says. If this fails,
// see that the page, habits.stet and test/read_the_screen.py still agree before you change it.
test "the habits page gives the rules that the band is proved to keep" {
  expect unwrapped(habits(:regulars)).contains(
    each(
      "Cleo, if you need any blocks and nobody ahead of her at a corner has asked for as many, adds",
      "your blocks to her own, and comes up to your shoulder. Otherwise she tells the truth.",
      "Royal, if he needs any blocks and nobody ahead of him at a corner has asked for as many,",
      "takes two off, and polishes his horn. Otherwise he tells the truth.",
      "Nobody bids less than none.",
      "Junie repeats the last number spoken, even yours, and even from the corner before.",
      "When it's less than he needs, he reaches for his handkerchief.",
      "Miss Odile bids one more than you need, even when you need none, unless her own need is",
      "greater. If your raise is enough for you, she tells the truth.",
      "Desmond tells the truth at the first corner, and then counts down two for each block.",
      "If your raise is enough for him, he tells the truth.",
      "your raise is the first bid at each corner, up to and including the one where it runs out.",
    )
  )
}

test "the page doesn't promise a tell from whoever opens a corner with nothing to fib about" {
  (number, who, exception) = each(
    (9, Musician.royal, "Royal, if he needs any"),
    (13, Musician.cleo, "Cleo, if you need any"),
  )
  var walk = Walk(Deal.numbered(u32(number)))
  pass_until(edit walk, 4)
  expect walk.round.speakers()[0] == who and not walk.round.bid_of(who).shows_tell
  expect unwrapped(habits(:regulars)).contains(exception)
}

// Like the first test, this pins words that habits.stet and test/read_the_screen.py have to match.
test "the habits page gives the rules that the guests are proved to keep" {
  (who, rule) = each(
    (Musician.tasha, "At every corner she bids the gap between the corner where she's ready and"),
    (Musician.tasha, "the one where you're ready, even once both have gone by."),
    (Musician.tasha, "She takes your arm when yours is the later, and at no other time."),
    (Musician.yvette, "bids the true need of the musician just before her, and has no tell."),
    (Musician.yvette, "She never opens a corner, and at the first she never follows Royal."),
    (Musician.alcide, "always speaks last, and bids none. But when what's left of your raise is"),
    (Musician.alcide, "enough for him, he tells the truth and strums a chord, even at the corner"),
    (Musician.alcide, "where the raise runs out. With no raise standing he never strums."),
  )

  expect unwrapped(habit(who)).contains(rule)
}

test "the habits page has today's five, and names nobody else" {
  (band, who) = (each(Band.all), each(Musician.all))
  page = unwrapped(habits(band))
  expect page.contains(unwrapped(habit(who))) == band.has(who)
  expect page.contains(who.called) == band.has(who)
}

test "a walk with the regulars begins with a hint at each of the five" {
  expect unwrapped(introduction(:regulars)).contains(unwrapped("""
    They can. They all fib. Royal bids low out of pride, and polishes his horn when he does. Young
    Junie echoes whoever spoke last. Your cousin Cleo and Miss Odile, who has buried two husbands,
    may bid high to buy you time. Desmond drove in from Houston last night, and hates to hold
    anybody up. Type 'help'
    """))
}

test "a guest walk begins by saying who walks, and why each missing regular doesn't" {
  band = each(Band.all[1..])
  text =
    unwrapped(each(introduction(band), another_walk(:regulars, band), another_walk(band, band)))
  expect text.contains("This walk has guests") and not text.contains("the same five people")
  for (who, words) in [
    (Musician.royal, "Royal bids low out of pride"),
    (Musician.junie, "Junie echoes"),
    (Musician.odile, "two husbands, may bid high"),
    (Musician.desmond, "hates to hold anybody up"),
    (Musician.tasha, "the gap between her grief and yours"),
    (Musician.yvette, "speaks up for whoever went before her"),
    (Musician.alcide, "unless your raise has made room for him"),
  ] {
    expect text.contains(words) == band.has(who)
  }

  expect text.contains("Cleo is driving Prof's sisters") and text.count("Cleo") == 1
  expect text.contains("Miss Odile has gone ahead") != band.has(:odile)
  expect text.contains("Desmond to be a pallbearer") != band.has(:desmond)
}

test "the regulars are introduced again only after a walk with guests" {
  last_band = each(Band.all)
  text = unwrapped(another_walk(last_band, :regulars))
  expect text.contains("the same five people") == (last_band is :regulars)
  expect text.contains("Your cousin Cleo and Miss Odile") == (last_band is not :regulars)
  expect not text.contains("guests")
}

test "the help says how to walk with guests" {
  expect ["'guests'", "'regulars'", "--guests"].all(word => help.contains(word))
}

test "the help lists back" {
  expect help.contains("\n  back      Take back your last pass")
}
