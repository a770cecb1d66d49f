test "each musician answers to their own name and instrument" {
  (names, who) = each(
    (["cleo", "trombone"], Musician.cleo),
    (["royal", "tuba"], Musician.royal),
    (["junie", "drum"], Musician.junie),
    (["odile", "clarinet"], Musician.odile),
    (["desmond", "sax"], Musician.desmond),
    (["tasha", "trumpet"], Musician.tasha),
    (["yvette", "tambourine"], Musician.yvette),
    (["alcide", "banjo"], Musician.alcide),
    (["Mr Alcide", "Mr. Alcide"], Musician.alcide),
  )

  for name in names {
    expect parse("{each("ask", "challenge")} {name}") == :ask(:musician(who))
  }
}

test "a number means the same in words as in digits" {
  for number, word in "none one two three four five six seven eight nine ten".words().list() {
    expect parse("raise {word}") == :raise(number) and parse("raise {number}") == :raise(number)
    expect parse(word) == :number(number) and parse("{number}") == :number(number)
  }
}

// Whether the game might act on a line, in a way that changes the walk.
fn is_move(line: Str) -> Bool {
  parse(line) is some(
    :pass | :short_pass | :back | :raise(some(_)) | :ask(some(:musician(_))) | :call | :quit
  )
}

fn each_move() -> Text {
  each("pass", "back", "call", "quit", "raise five", "ask cleo", "ask miss odile", "ask mr alcide")
}

test "a move with a letter left out, added or changed isn't taken for any move" {
  line = each_move()
  expect is_move(line)
  for at in 0..line.size {
    (before, from, after) = (line[..at], line[at..], line[at + 1..])
    expect not is_move(before + after)
    for letter in "abcdefghijklmnopqrstuvwxyz".chars {
      expect not is_move("{before}{letter}{from}") and not is_move("{line}{letter}")
      changed = "{before}{letter}{after}"
      expect is_move(changed) == (changed == line)
    }
  }
}

test "a move among other words isn't taken for any move" {
  line = each_move()
  word = each("not", "don't", "later", "4", "royal", "pass", "call")
  expect not is_move("{word} {line}") and not is_move("{line} {word}")
}
