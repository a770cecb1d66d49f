// Understands what the player types.
import ./band { Kind, Musician }
import ./deal { Person }
import ./prose

pub type Command =
  | pass
  | short_pass  // a lone p, which is only a pass on the street
  | back
  | raise(Int?)   // none if no number was given
  | ask(Person?)  // none if no known name was given
  | call
  | number(Int)
  | yes
  | no
  | walk_with(Kind)
  | bids
  | habits
  | help
  | quit

// Most moves can't be taken back, so a line has to be just that move. "pass the hat" isn't one.
pub fn parse(line: Str) -> Command? {
  lowered = line.lower_ascii()
  words = lowered.words().list()
  match words {
    ["pass"] => :pass
    ["p"] => :short_pass
    ["back"] => :back
    ["raise", "to", number] | ["raise", number] => :raise(parse_number(number))
    ["raise", ..] => :raise(none)
    ["ask" | "challenge", "miss", name] | ["ask" | "challenge", name] => :ask(parse_person(name))
    ["ask" | "challenge", "mr" | "mr.", "alcide"] => :ask(:musician(:alcide))
    ["ask" | "challenge", ..] => :ask(none)
    ["call"] => :call
    ["bids"] => :bids
    ["habits"] => :habits
    ["help" | "?"] => :help
    ["quit" | "exit"] => :quit
    ["yes" | "y" | "again"] => :yes
    ["no" | "n"] => :no
    ["guests"] => :walk_with(:guests)
    ["regulars"] => :walk_with(:regulars)
    [word] | ["corner", word] => :number(try parse_number(word))
    else => none
  }
}

// Takes digits or a word in lower case.
fn parse_number(word: Str) -> Int? {
  word.to_int() else prose.number_words.find_where(number => number == word)
}

fn parse_person(word: Str) -> Person? {
  if word is "me" | "myself" { return :leader }
  if word == "drummer" { return :musician(:junie) }
  :musician(try Musician.all.first_where(who => word == who.name or word == who.instrument))
}

expect parse("  PASS ") == :pass
expect parse("P") == :short_pass
expect parse("Back") == :back
expect parse("b") is none
expect parse("raise 4") == :raise(4)
expect parse("Raise to five") == :raise(5)
expect parse("raise") == :raise(none)
expect parse("raise 99999999999999999999") == :raise(none)
expect parse("raise 4 5") == :raise(none)
expect parse("ask Miss Odile") == :ask(:musician(:odile))
expect parse("challenge tuba") == :ask(:musician(:royal))
expect parse("ask drummer") == :ask(:musician(:junie))
expect parse("ask me") == :ask(:leader)
expect parse("ask nobody") == :ask(none)
expect parse("call") == :call
expect parse("call royal") is none
expect parse("corner six") == :number(6)
expect parse("Y") == :yes
expect parse("Guests") == :walk_with(:guests)
expect parse("") is none
