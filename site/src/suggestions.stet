// Which of the fabrics in use a form shows for what's typed.
import ../../share/names { name_key }

const max_shown = 20

pub fn narrow(fabrics: [Text], typed: Str) -> List<Text> {
  // Typing a fabric, or anything that counts as the same, shows it.
  claim if fabrics.any(it => name_key(it) == name_key(typed)) {
    result.any(it => name_key(it) == name_key(typed))
  }

  // Those that have what's typed in them are shown until the list is full, and no others are.
  claim result.size <= 20
  claim every fabric in fabrics {
    if name_key(fabric).contains(name_key(typed)) { result.has(fabric) or result.size == 20 }
  }

  claim every fabric in result {
    fabrics.has(fabric) and name_key(fabric).contains(name_key(typed))
  }

  wanted = name_key(typed)
  var shown = fabrics.filter(it => name_key(it).contains(wanted))

  // Longer names mustn't crowd out the very fabric that's typed.
  if shown.find_where(it => name_key(it) == wanted) is some(at) and at >= max_shown {
    shown.swap(max_shown - 1, at)
  }

  shown.truncate(max_shown)
  shown
}
