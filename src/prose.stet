// Lays out text for a terminal that's 80 columns wide.
import unicode/wrapping
import ./band { Blocks }

pub const width = 78

pub const number_words: List<Text> = [
  "none", "one", "two", "three", "four", "five", "six", "seven", "eight", "nine", "ten", "eleven",
  "twelve", "thirteen", "fourteen", "fifteen", "sixteen", "seventeen", "eighteen", "nineteen",
]

// Picks among the gestures and memories. It's all that the code for corners and quiet words is told
// of a walk's number, since the whole number would give away the deal. Only `guide.title`, which
// prints it, and `reckoning.tell`, which comes after the call, are given the whole number.
pub type Wording = Int where 0 <= it < wordings

// Every list of gestures or memories has a size that divides this, so none is favored.
pub const wordings = 40

pub fn wording_of(number: u32) -> Wording { Int(number) % wordings }

// Refills each paragraph of the text, and puts a blank line after it.
pub fn paragraphs(text: Str) -> Text {
  text.split_text("\n\n").map(paragraph => hanging("", paragraph) + "\n").join("")
}

// Wraps the text in a column to the right of the label.
pub fn hanging(label: Str, text: Str) -> Text {
  indent = " ".repeat(label.size)
  rows =
    wrapping.at_spaces(text.replace("\n", " "), F64(width - label.size), word => F64(word.size))
  label + rows.join("\n" + indent) + "\n"
}

pub fn heading(title: Str) -> Text { "-- {title} ".pad_end(width, '-') + "\n\n" }

pub fn capitalized(word: Str) -> Text {
  first = word.first_bytes(1)
  first.upper_ascii() + word[first.size..]
}

// A count with its noun, as in "one block" or "three blocks".
pub fn counted(count: Blocks, noun: Str) -> Text {
  match count {
    0 => "no {noun}s"
    1 => "one {noun}"
    else => "{number_words[count]} {noun}s"
  }
}

expect paragraphs("a\nb\n\nc") == "a b\n\nc\n\n"
expect hanging("x: ", "a".repeat(74) + " b") == "x: " + "a".repeat(74) + "\n   b\n"
expect heading("Hi").size == width + 2
expect capitalized(counted(3, "block")) == "Three blocks"
expect counted(1, "block") == "one block"
expect counted(0, "block") == "no blocks"
