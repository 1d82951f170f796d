import messages { Intl }

with Intl = messages.English {}

// Leaves that were kept together share most of their words, and their numbers overlap too.
fn leaves_of(volume: Int, prefix: Str) -> List<LeafLabel> {
  List.filled_by(160, i => LeafLabel {
    id: i + 1,
    name: "{prefix}{i + 1}",
    collection: "Ghent University Library",
    shelfmark: "MS {volume}, f. {i + 1}",
    contents: if i % 2 == 0 { "Psalms 1 to 150" } else { "" },
    first_words: "",
    last_words: "",
    recto_photo: none,
    verso_photo: none,
    is_removed: false,
  })
}

type Number = Int where 1 <= it <= 160

test "any leaf is offered once its name, its shelfmark or its caption is typed" (
  volume: Number,
  folio: Number,
) {
  leaves = leaves_of(volume, each("", "Ghent "))
  leaf = leaves[each(folio, volume) - 1]
  for typed in [leaf.name, " {leaf.name.upper_ascii()} ", leaf.shelfmark, caption(leaf)] {
    expect offered_for(leaves, typed).has(leaf)
  }
}

test "a name chooses its leaf without its accents, unless another leaf then matches too" {
  leaves = leaves_of(1, "")
  named = ["Évreux", "Liège", "Liége"]
  listed = List.filled_by(3, i => LeafLabel { ..leaves[i], name: named[i] })
  expect ["evreux", "LIÈGE", "liége", "liege", "MS 1, f. 1"].map(
    typed => chosen_by(listed, typed)?.id
  ) == [some(1), some(2), some(3), none, none]
}
