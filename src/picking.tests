// Whatever is done to the two fields of "Make a claim", what's shown beside them has to be about
// the leaves that they name.
import test_tabs { BrowserTab, css }
import server/scenarios
import ./account { joined }
import ./fixtures { add_manuscript, leaf_named }
import ./leaves
import ./main { play }
import ./records { LeafDetails }

with scenarios

// One name begins another, one is a number, and one was pasted with a direction mark.
const listed: List<(Text, Text)> = [
  ("Ely 1", "Psalms"),
  ("Ely 10", ""),
  ("2", "Canticles"),
  ("\u{202b}Hale", "Litany"),
]

table Words | typed: Str       | names: Str? {
  name      | "Ely 1"          | "Ely 1"
  longer    | "Ely 10"         | "Ely 10"
  careless  | " ely  1 "       | "Ely 1"
  label     | "Ely 1 (Psalms)" | "Ely 1"
  number    | "2"              | "2"
  unmarked  | "Hale"           | "Hale"
  part      | "Ely"            | none
  stray     | "1"              | none
  blank     | ""               | none
}

type Field = earlier | later
type Move = leave(Field, Words) | enter(Field, Words) | pick(Field) | swap | reload
type Moves = List<Move> where it.size <= 6

table label_of(field: Field) -> Str {
  :earlier => "Earlier leaf"
  :later   => "Later leaf"
}

// The short name of the leaf that the field's own text stands for.
fn read_off(tab: BrowserTab, field: Field) -> Text? {
  name = tab.value(label_of(field)).cut_text(" (").0
  Words.all.first_where(words => words.typed == name)?.names.map(it => Text(it))
}

test "the claim that's tested is always about the leaves that the fields name" (moves: Moves)
    with test_tabs {
  play(() => {
    ann = joined("ann")
    book = add_manuscript(ann)
    for (name, contents) in listed {
      _ = ann.send(Server.leaves.add(book, LeafDetails { ..leaf_named(name), contents }))
    }

    tab = ann.open_tab("/manuscripts/1/new-claim?earlier=1&later=2")
    for move in moves {
      match move {
        :leave(field, words) | :enter(field, words) => {
          tab.type(label_of(field), words.typed)
          tab.press(if move is :leave(_, _) { "tab" } else { "enter" })
          expect read_off(tab, field) == words.names.map(it => Text(it))
        }
        :pick(field) => {
          tab.type(label_of(field), "litany")
          tab.click(css("[role=option]"))
          expect read_off(tab, field) == "Hale"
        }
        :swap => tab.click("Swap leaves")
        :reload => tab.reload()
      }

      expect tab.texts(css(".preview h2"))
        == match (read_off(tab, :earlier), read_off(tab, :later)) {
          (some(earlier), some(later)) if earlier != later => [
            "{later} comes directly after {earlier}",
          ]
          else => List<Text>()
        }
    }
  })
}
