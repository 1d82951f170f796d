// A field that finds one of a manuscript's leaves by its name, shelfmark or contents.
import editing { Draft }
import locale
import text_search
import widgets/combobox
import widgets/combobox { Option }
import ../../share/link { LeafId }
import ../../share/names
import ../../src/workbench { LeafLabel }
import ./desk { Desk }

const most_options = 100

// A leaf's id, as a field holds it.
pub type LeafChoice = Text where it.to_int() is not none, "Choose one of the listed leaves."

// The draft holds the words along with the leaf that they name, so the two can't drift apart. A
// combobox.SelectField would keep the old leaf under new words.
pub view LeafPicker(label: Str, desk: Desk, edit value: Draft<LeafChoice?>) {
  var before_typing: Draft<LeafChoice?>? = none
  live id = @value.value() else ""
  live chosen = desk.listed_id(@id).map(id => option_for(desk.leaf(id)).label)
  live search = if @before_typing is none and not @id.is_empty() { "" } else { @value.text() }
  live text = if @before_typing is none { @chosen else @search } else { @search }

  fn type_in(words: Str) {
    if @before_typing is none { @before_typing = @value }

    // Words that name no leaf have to fail LeafChoice, even if they happen to be a number.
    unnamed = if words.is_blank() { "" } else { "?" }
    editing.enter(
      edit @value,
      named_by(desk.listed(), words).map(id => "{id}") else unnamed,
      shown: words,
    )
  }

  // These only get the keys that the list has no use for.
  <div
    on.keydown.enter={
      // An Enter that only completes a leaf's label shouldn't propose the claim too.
      if @chosen is some(whole) and whole != @text { event.prevent_default() }
      @before_typing = none
    }
    on.keydown.escape={if @before_typing.take() is some(before) { @value = before }}
  >
    <label>
      {label}
      <combobox.Combobox
        text={@text}
        options={options(desk.listed(), @search)}
        placeholder="Name, shelfmark or contents"
        required
        form-part={edit @value}
        on.input={type_in(value)}
        on.pick={
          @value.set(LeafChoice.of(value.value))
          @before_typing = none
        }
        on.blur={@before_typing = none}
      >
        view row(option) { {option.label} }
      </combobox.Combobox>
    </label>
  </div>
}

// Returns the one leaf whose short name or whole label this is. Accents only count if they have to.
fn named_by(leaves: [LeafLabel], typed: Str) -> LeafId? {
  words = words_of(typed)
  if words.is_empty() { return none }
  var found = leaves.filter(leaf => titles(leaf).any(it => words_of(it) == words))
  if found.size > 1 {
    found.retain(leaf => titles(leaf).any(it => text_search.equals_no_case(seen(it), seen(typed))))
  }

  if found is [only] { only.id } else { none }
}

fn titles(leaf: LeafLabel) -> List<Text> { [leaf.name, option_for(leaf).label] }

fn options(leaves: [LeafLabel], search: Str) -> List<Option> {
  words = words_of(search)
  var found = leaves.filter(leaf => {
    described = words_of("{option_for(leaf).label} {leaf.collection} {leaf.shelfmark}")
    words.words().list().all(word => described.contains(word))
  })

  locale.sort_by(edit found, leaf => leaf.name)

  // Every leaf of "MS 114" matches the words "Ghent 114", so the one that's meant could be cut off.
  found.sort_by(leaf => not is_called(leaf, search))
  found.truncate(most_options)
  found.map(leaf => option_for(leaf))
}

fn is_called(leaf: LeafLabel, search: Str) -> Bool {
  (titles(leaf) + [leaf.shelfmark]).any(it => words_of(it) == words_of(search))
}

fn words_of(text: Str) -> Text { text_search.fold(seen(text)) }

// The words that can be seen, with one space between each two.
fn seen(text: Str) -> Text {
  var kept = ""
  for c in text.chars {
    if not names.is_invisible(c) {
      kept.push_char(if names.is_spacing(c) { ' ' } else { c })
    }
  }

  kept.words().list().join(" ")
}

fn option_for(leaf: LeafLabel) -> Option {
  name = names.shown(leaf.name)
  label = if leaf.contents.is_blank() { name } else { "{name} ({leaf.contents})" }
  Option { value: "{leaf.id}", label }
}
