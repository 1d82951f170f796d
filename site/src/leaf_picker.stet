// A field that finds one of a manuscript's leaves by its name, shelfmark or contents.
import editing { Draft }
import locale
import text_search
import widgets/combobox
import widgets/combobox { Option }
import ../../share/names
import ../../src/workbench { LeafLabel }
import ./desk { Desk }

const most_options = 100

pub view LeafPicker(label: Str, desk: Desk, edit value: Draft<Text?>) {
  var search = ""
  live chosen = desk.listed_id(@value.value() else "").map(id => option_for(desk.leaf(id)))

  <div>
    <label>
      {label}
      <combobox.SelectField
        value={edit @value}
        options={options(desk.listed(), @search)}
        saved={@chosen}
        placeholder="Name, shelfmark or contents"
        not_an_option="Choose one of the listed leaves."
        required
        on.search={@search = value}
      />
    </label>
  </div>
}

fn options(leaves: [LeafLabel], search: Str) -> List<Option> {
  var found = leaves.filter(leaf => {
    described = "{option_for(leaf).label} {leaf.collection} {leaf.shelfmark}"
    search.words().list().all(word => text_search.contains(described, word))
  })

  locale.sort_by(edit found, leaf => leaf.name)

  // Every leaf of "MS 114" matches the words "Ghent 114", so the one that's meant could be cut off.
  found.sort_by(leaf => not is_called(leaf, search))
  found.truncate(most_options)
  found.map(leaf => option_for(leaf))
}

fn is_called(leaf: LeafLabel, search: Str) -> Bool {
  [leaf.name, leaf.shelfmark, option_for(leaf).label].any(it => words_of(it) == words_of(search))
}

fn words_of(text: Str) -> Text { text_search.fold(text).words().list().join(" ") }

fn option_for(leaf: LeafLabel) -> Option {
  name = names.shown(leaf.name)
  label = if leaf.contents.is_blank() { name } else { "{name} ({leaf.contents})" }
  Option { value: "{leaf.id}", label }
}
