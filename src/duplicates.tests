// These tests start from what a label says, and then type it in drawn ways. So they know which
// leaves are the same without having to read any text.
import calls { Edit, Seen }
import sim
import unicode
import server/scenarios
import ./account { joined }
import ./fixtures { add_manuscript }
import ./leaves
import ./main { play }
import ./records { Leaf, LeafDetails }

table Sign   | text: Str | is_number: Bool {
  one        | "1"       | true
  eleven     | "11"      | true
  arabic_one | "\u{661}" | true
  f          | "f"       | false
  e          | "e"       | false
  e_acute    | "é"       | false
  stop       | "."       | false
  comma      | ","       | false
}

// Each of Unicode's white spaces, and then the blank of Braille. All of these have width.
const spaces = (
  "\t\n\u{b}\u{c}\r \u{85}\u{a0}\u{1680}\u{2000}\u{2001}\u{2002}\u{2003}\u{2004}\u{2005}\u{2006}"
    + "\u{2007}\u{2008}\u{2009}\u{200a}\u{2028}\u{2029}\u{202f}\u{205f}\u{3000}"
    + "\u{2800}"
).chars.list()

fn any_spacing(at_least: Int = 0) -> Text {
  List.filled_by(at_least + Sim.below(3), _ => "{spaces[Sim.below(spaces.size)]}").join("")
}

// Types the signs in any case and with any spacing, but never runs two numbers together.
fn typed(signs: [Sign]) -> Text {
  var text = ""
  for i, sign in signs {
    is_second_number = i > 0 and signs[i - 1].is_number and sign.is_number
    text.add(any_spacing(at_least: if is_second_number { 1 } else { 0 }))
    text.add(if Sim.below(2) == 0 { unicode.lower(sign.text) } else { unicode.upper(sign.text) })
  }

  text + any_spacing()
}

fn leaf_labeled(label: Str) -> Leaf {
  details = LeafDetails { name: label, collection: label, shelfmark: label }
  Leaf { manuscript_id: 1, details, added_by: "ann" }
}

fn keys(label: Str) -> List<Text> {
  leaf = leaf_labeled(label)
  [leaf.name_key().1, leaf.shelfmark_key().0, leaf.shelfmark_key().1]
}

type Signs = List<Sign> where 1 <= it.size <= 4

test "a label is the same one however it's typed" (signs: Signs) {
  expect keys(typed(signs)) == keys(typed(signs))
}

// Unicode's list of the characters that aren't drawn, four more to which Chromium gives no width,
// and the control characters that aren't spaces.
fn invisible_marks() -> List<Char> {
  ignorable = unicode.property_ranges("Default_Ignorable_Code_Point") else panic("it's a property")
  controls = [0, 0x08, 0x0e, 0x1f, 0x7f, 0x84, 0x86, 0x9f]
  var marks = List<Char>()
  for range in (ignorable + [0xfff9, 0xfffc] + controls).chunks(2) {
    for code in range[0]..=range[1] {
      marks.push(Char.of(u32(code)) else panic("it's a character"))
    }
  }

  marks
}

test "a label is the same one with any invisible mark, wherever that is" {
  // The marks go inside a number, between two numbers, and between a letter and its accent.
  label = each("f.11", "1 1", "e\u{301}", "I\u{307}").chars.list()
  plain = keys(label.map(c => "{c}").join(""))
  marks = invisible_marks()
  told_apart = marks.filter(mark => keys("{mark}" + label.map(c => "{c}{mark}").join("")) != plain)
  expect marks.size > 4_000 and told_apart == []
}

test "every letter is the same one in each of its cases, with or without an accent" {
  accent = each("", "\u{301}", "\u{307}", "\u{323}")

  // Unicode's own mappings leave out the Turkish capital of i.
  var pairs: List<(Text, Text)> = [("i{accent}", "İ{accent}")]
  for range in (unicode.property_ranges("Cased") else panic("it's a property")).chunks(2) {
    for code in range[0]..=range[1] {
      letter = unicode.nfd("{Char.of(u32(code)) else continue}{accent}")
      for cased in [unicode.upper(letter), unicode.lower(letter)] {
        pairs.push((unicode.nfc(letter), unicode.nfc(cased)))
      }
    }
  }

  told_apart = pairs.filter(((a, b)) => keys(a) != keys(b))
  expect pairs.size > 8_000 and told_apart == []
}

test "an accent is spelling, on an i as on any other letter" {
  labels = ["i", "í", "ị", "z", "ż", "iz", "iż"]
  expect Set.of(labels.map(label => keys(label))).size == labels.size
}

test "labels that differ in a number, a letter or a stop are never taken for one" (_seed: u8) {
  var labels = List<List<Sign>>()
  for first in Sign.all {
    labels.push([first])
    for second in Sign.all {
      labels.push([first, second])
      for third in Sign.all { labels.push([first, second, third]) }
    }
  }

  expect Set.of(labels.map(signs => keys(typed(signs)))).size == labels.size
}

// ## The server against a plain list

// There are few, so that moves often name the same one.
type Label = f_1 | f_1_1 | f_11

table signs_of(label: Label) -> List<Sign> {
  :f_1   => [:f, :stop, :one]
  :f_1_1 => [:f, :stop, :one, :one]
  :f_11  => [:f, :stop, :eleven]
}

data Labels { name: Label, collection: Label, shelfmark: Label }
data Listed { id: Int, manuscript_id: Int, labels: Labels, details: LeafDetails }

type Move = list(in_missal: Bool, Labels) | change(u8, Labels) | remove(u8)
type Moves = List<Move> where it.size <= 12

fn details_of(labels: Labels) -> LeafDetails {
  LeafDetails {
    name: typed(signs_of(labels.name)),
    collection: typed(signs_of(labels.collection)),
    shelfmark: typed(signs_of(labels.shelfmark)),
  }
}

fn is_new(leaf: Listed, model: [Listed]) -> Bool {
  (new, others) = (leaf.labels, model.filter(other => other.id != leaf.id))
  not others.any(other => {
    (other.labels.collection == new.collection and other.labels.shelfmark == new.shelfmark)
      or (other.manuscript_id == leaf.manuscript_id and other.labels.name == new.name)
  })
}

test "a leaf is listed or edited just when no other has its labels" (moves: Moves) with scenarios {
  play(() => {
    ann = joined("ann")
    manuscripts = [add_manuscript(ann), add_manuscript(ann, "A Missal")]
    var model = List<Listed>()
    for move in moves {
      match move {
        :list(in_missal, labels) => {
          manuscript_id = manuscripts[if in_missal { 1 } else { 0 }]
          leaf = Listed { id: 0, manuscript_id, labels, details: details_of(labels) }
          adding = Server.leaves.add(manuscript_id, leaf.details)
          if is_new(leaf, model) {
            model.push(Listed { ..leaf, id: ann.send(adding) })
          } else {
            expect ann.send(adding) fails e and e.kind is :invalid
          }
        }
        :change(pick, labels) => if not model.is_empty() {
          at = Int(pick) % model.size
          leaf = Listed { ..model[at], labels, details: details_of(labels) }
          editing = Server.leaves.update(leaf.id, Edit.of(model[at].details, leaf.details))
          if is_new(leaf, model) {
            _ = ann.send(editing)
            model[at] = leaf
          } else {
            expect ann.send(editing) fails e and e.kind is :invalid
          }
        }
        :remove(pick) => if not model.is_empty() {
          leaf = model.remove(Int(pick) % model.size)
          ann.send(Server.leaves.remove(leaf.id, Seen.of(leaf.details)))
        }
      }
    }

    for leaf in model {
      expect ann.send(Server.leaves.get(leaf.id)).details == leaf.details
    }
  })
}
