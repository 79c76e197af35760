// Which numbers, fabrics and names count as the same.
import text_search
import unicode

// Names are compared without case or accents, so that "IŞIK" and "Işık" are the same. What a reader
// can't see doesn't count either, such as a doubled space or a mark that came with pasted text.
pub fn name_key(name: Str) -> Text {
  var visible = ""
  for c in text_search.fold(name).chars {
    if not unicode.is_default_ignorable(c) {
      visible.push_char(if c.is_space() { ' ' } else { c })
    }
  }

  visible.words().list().join(" ")
}

// A roll whose fabric isn't given has no key, and so no order is for it.
pub fn key_of_fabric(fabric: Str) -> Text? {
  key = name_key(fabric)
  if key.is_empty() { none } else { key }
}
