// The field for a fabric, which suggests those that are in use.
import tab
import widgets/combobox { Combobox }
import ../../src/fabrics
import ./suggestions

// `on.enter` is given what's typed and what's picked alike, so the two can't be saved differently.
// With `starts_unnarrowed`, the text that the field begins with doesn't narrow the suggestions.
pub view FabricField(text: Str, starts_unnarrowed: Bool = false, on.enter: Text, ...Combobox) {
  var known: List<Text>? = none
  var has_focus = false
  var is_narrowed = not starts_unnarrowed
  live matches = suggestions.narrow(@known else [], if @is_narrowed { text } else { "" })

  // A live query would be simpler, but no form can be sent until such a query has been answered.
  task load_fabrics {
    run while tab.visible
    restart on @has_focus

    loop {
      @known = await Server.fabrics.in_use() catch _ { @known }
      if not @has_focus { return }
      await sleep(1s)
    }
  }

  fn enter(fabric: Str) {
    @is_narrowed = true
    on.enter(fabric)
  }

  <div on.focusin={@has_focus = true} on.focusout={@has_focus = false}>
    <label>
      "Fabric"
      <Combobox
        text={text}
        options={@matches}
        no_options={if @known is none { "" } else { none }}
        option_class="fabric-option"
        on.input={enter(value)}
        on.pick={enter(value)}
        ...
      >
        view row(name) { {name} }
      </Combobox>
    </label>
  </div>
}
