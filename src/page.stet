// Sets text out in lines that fit a terminal.
import unicode/wrapping

pub const width = 78

pub fn rows(text: Str, columns: Int) -> List<Text> {
  wrapping.at_spaces(text, F64(columns), word => F64(word.char_count()))
}

// Wraps each line of the text, and keeps its blank lines.
pub fn prose(text: Str) -> Text { rows(text, width).join("\n") }

pub fn indented(text: Str) -> Text { rows(text, width - 4).map(row => "    {row}").join("\n") }

// Writes a list as "a", "a or b" or "a, b or c".
pub fn listed(items: [Text], conjunction: Str) -> Text {
  if items.size <= 1 { return items.join("") }
  "{items[..items.size - 1].join(", ")} {conjunction} {items[items.size - 1]}"
}

pub fn capitalized(text: Str) -> Text {
  first = text.first_bytes(1)
  first.upper_ascii() + text[first.size..]
}

expect rows("a fête worse than death", 12) == ["a fête worse", "than death"]
expect listed(["a"], "or") == "a" and listed(["a", "b", "c"], "or") == "a, b or c"
expect capitalized("the urn") == "The urn" and capitalized("") == ""
