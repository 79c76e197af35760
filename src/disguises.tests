// Other ways to write a text, which all count as the same.

pub table Invisible | text: Str {
  zero_width_space  | "\u{200b}"
  joiner            | "\u{200d}"
  byte_order_mark   | "\u{feff}"
  soft_hyphen       | "\u{ad}"
  direction_mark    | "\u{200e}"
}

pub table Space | text: Str {
  plain         | " "
  no_break      | "\u{a0}"
  thin          | "\u{2009}"
  wide          | "\u{3000}"
  tab           | "\t"
}

// From one to three spaces of one kind.
pub data Gap { space: Space, extra: u8 }

fn Gap.text(self) -> Text { @space.text.repeat(1 + Int(@extra) % 3) }

// What someone might type or paste before, inside or after a text. Each of `hidden` has its place.
pub data Disguise {
  before: Gap?,
  gap: Gap,
  after: Gap?,
  is_capitals: Bool,
  hidden: [(u8, Invisible)?; 4],
}

pub fn Disguise.of(self, text: Str) -> Text {
  cased = if @is_capitals { text.upper_ascii().replace("I", "İ") } else { Text(text) }
  spaced = "{@before?.text() else ""}{cased.replace(" ", @gap.text())}{@after?.text() else ""}"
  var parts = List<Text>()
  for c in spaced.chars { parts.push("{c}") }
  for (at, invisible) in @hidden.filter_map(it => it) {
    parts.insert(Int(at) % (parts.size + 1), invisible.text)
  }

  parts.join("")
}
