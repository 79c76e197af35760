// The field for a fabric, which suggests those that are in use.
import text_search
import widgets/combobox { Combobox }
import ../../src/fabrics

const max_suggestions = 20

// `on.enter` is given what's typed and what's picked alike, so the two can't be saved differently.
// With `starts_unnarrowed`, the text that the field begins with doesn't narrow the suggestions.
pub view FabricField(text: Str, starts_unnarrowed: Bool = false, on.enter: Text, ...Combobox) {
  var is_narrowed = not starts_unnarrowed
  live known = Server.fabrics.in_use()
  live matches = (@known else []).filter(it => not @is_narrowed or text_search.contains(it, text))

  fn enter(fabric: Str) {
    @is_narrowed = true
    on.enter(fabric)
  }

  <div>
    <label>
      "Fabric"
      <Combobox
        text={text}
        options={@matches[..min(@matches.size, max_suggestions)]}
        on.input={enter(value)}
        on.pick={enter(value)}
        ...
      >
        view row(name) { {name} }
      </Combobox>
    </label>
  </div>
}
