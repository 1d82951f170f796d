// A field that finds one of a manuscript's leaves by its name, shelfmark or contents.
import editing { Draft }
import widgets/combobox
import widgets/combobox { Option }
import ./desk { Desk }
import ./leaf_search { caption, chosen_by, offered_for }

// A leaf's id, as a field holds it.
pub type LeafChoice = Text where it.to_int() is not none, "Choose one of the listed leaves."

type FieldState =
  // It shows the chosen leaf's caption, and offers all the leaves.
  | chosen(caption: Text)
  // It keeps the words as they're typed. If they choose a leaf, `completion` is its caption.
  | typing(words: Text, completion: Text?)
  // It's blank, or was left with words that choose no leaf.
  | unchosen(words: Text)

fn FieldState.of(desk: Desk, draft: Draft<LeafChoice?>, is_typing: Bool) -> FieldState {
  id = draft.value()?.to_int()
  if id is some(leaf) and desk.is_listed(leaf) {
    whole = caption(desk.leaf(leaf))
    return if is_typing { :typing(draft.text(), whole) } else { :chosen(whole) }
  }

  if is_typing { return :typing(draft.text(), none) }

  // An old link can give the id of a leaf that isn't listed, and that's not shown.
  :unchosen(if id is none { draft.text() } else { "" })
}

table text_of(state: FieldState) -> Text {
  :chosen(shown)    => shown
  :typing(words, _) => words
  :unchosen(words)  => words
}

// The draft holds the words along with the leaf that they choose, so the two can't drift apart. A
// combobox.SelectField would keep the old leaf under new words.
pub view LeafPicker(label: Str, desk: Desk, edit value: Draft<LeafChoice?>) {
  // What Escape goes back to. Typing lasts until that, Enter, a pick or leaving the field.
  var before_typing: Draft<LeafChoice?>? = none
  live state = FieldState.of(desk, @value, @before_typing is not none)
  live search = if @state is :chosen(_) { "" } else { text_of(@state) }
  live options = offered_for(desk.listed(), @search)
    .map(leaf => Option { value: "{leaf.id}", label: caption(leaf) })

  fn type_in(words: Str) {
    if @before_typing is none { @before_typing = @value }

    // Words that choose no leaf have to fail LeafChoice, even if they happen to be a number.
    no_leaf = if words.is_blank() { "" } else { "?" }
    id = chosen_by(desk.listed(), words).map(leaf => "{leaf.id}") else no_leaf
    editing.enter(edit @value, id, shown: words)
  }

  // These only get the keys that the list has no use for.
  <div
    on.keydown.enter={
      // An Enter that only completes a leaf's caption shouldn't propose the claim too.
      if @state is :typing(words, some(completion)) and completion != words {
        event.prevent_default()
      }
      @before_typing = none
    }
    on.keydown.escape={if @before_typing.take() is some(before) { @value = before }}
  >
    <label>
      {label}
      <combobox.Combobox
        text={text_of(@state)}
        options={@options}
        placeholder="Name, shelfmark or contents"
        required
        form-part={edit @value}
        on.input={type_in(value)}
        on.pick={
          @value.set(LeafChoice.of(value.value))
          @before_typing = none
        }
        on.blur={@before_typing = none}
      >
        view row(option) { {option.label} }
      </combobox.Combobox>
    </label>
  </div>
}
