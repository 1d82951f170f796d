// Which of a manuscript's leaves some typed words choose, and which they offer.
import locale
import text_search
import ../../share/names
import ../../src/workbench { LeafLabel }

const most_offered = 100

// What a field and its list show for a leaf.
pub fn caption(leaf: LeafLabel) -> Text {
  name = names.shown(leaf.name)
  if leaf.contents.is_blank() { name } else { "{name} ({leaf.contents})" }
}

// Returns the one leaf whose short name or caption this is. Accents only count if they have to.
pub fn chosen_by(leaves: [LeafLabel], typed: Str) -> LeafLabel? {
  words = Words(typed)
  if words.folded.is_empty() { return none }
  var found = leaves.filter(leaf => words.are_one_of([leaf.name, caption(leaf)]))
  if found.size > 1 {
    found.retain(leaf => words.are_one_of_with_accents([leaf.name, caption(leaf)]))
  }

  if found is [only] { only } else { none }
}

// Returns the leaves that have all the words, in their caption, collection or shelfmark.
pub fn offered_for(leaves: [LeafLabel], typed: Str) -> List<LeafLabel> {
  words = Words(typed)
  var found =
    leaves.filter(leaf => words.are_all_in("{caption(leaf)} {leaf.collection} {leaf.shelfmark}"))
  locale.sort_by(edit found, leaf => leaf.name)

  // Every leaf of "MS 114" has the words "Ghent 114", so the one that's meant could be cut off.
  found.sort_by(leaf => not words.are_one_of([leaf.name, caption(leaf), leaf.shelfmark]))
  found.truncate(most_offered)
  found
}

// ## Comparing words

// `visible` is the words that can be seen, with one space between each two. `folded` is the same in
// lower case and without accents.
type Words { visible: Text, folded: Text }

fn Words.new(text: Str) -> Words {
  var kept = ""
  for c in text.chars {
    if not names.is_invisible(c) {
      kept.push_char(if names.is_spacing(c) { ' ' } else { c })
    }
  }

  visible = kept.words().list().join(" ")
  Words { folded: text_search.fold(visible), visible }
}

// These go from the loosest match to the strictest. Case never counts.

fn Words.are_all_in(self, text: Str) -> Bool {
  whole = Words(text).folded
  @folded.words().list().all(word => whole.contains(word))
}

fn Words.are_one_of(self, texts: [Text]) -> Bool { texts.any(it => Words(it).folded == @folded) }

fn Words.are_one_of_with_accents(self, texts: [Text]) -> Bool {
  texts.any(it => text_search.equals_no_case(Words(it).visible, @visible))
}
