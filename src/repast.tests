// Helpers that pick a printed repast apart.
import ./deal { Person }

// One person's part: when they were ready, their lies and their reason.
pub fn confession_in(repast: Str, person: Person) -> Text {
  title = if person is :musician(who) { "{who.called} was ready" } else { "You were ready" }
  repast.split_text("\n\n").first_where(section => section.starts_with(title))
    else panic("no part of the repast begins '{title}'")
}

pub fn lies_in(repast: Str, person: Person) -> List<Text> {
  var lies = List<Text>()
  for line in confession_in(repast, person).lines() {
    if line.starts_with("    At corner") { lies.push(line.trim()) }
  }

  lies
}
