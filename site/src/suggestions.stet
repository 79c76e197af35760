// Which of the fabrics in use a form shows for what's typed.
import text_search

const max_shown = 20

pub fn narrow(fabrics: [Text], typed: Str) -> List<Text> {
  var shown = fabrics.filter(it => text_search.contains(it, typed))
  shown.truncate(max_shown)
  shown
}
