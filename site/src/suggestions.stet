// Which of the fabrics in use a form shows for what's typed.
import ../../share/names { name_key }

const max_shown = 20

pub fn narrow(fabrics: [Text], typed: Str) -> List<Text> {
  // Typing a fabric, or anything that counts as the same, shows it unless the list is full.
  claim every fabric in fabrics {
    if name_key(fabric) == name_key(typed) { result.has(fabric) or result.size == 20 }
  }

  // The list is only filled with fabrics that have what's typed in them.
  claim result.size <= 20
  claim every fabric in result {
    fabrics.has(fabric) and name_key(fabric).contains(name_key(typed))
  }

  wanted = name_key(typed)
  var shown = fabrics.filter(it => name_key(it).contains(wanted))
  shown.truncate(max_shown)
  shown
}
