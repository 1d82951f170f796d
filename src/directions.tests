// A browser may reorder a whole line around right-to-left text, or around an invisible direction
// mark. These tests give leaves such names, and then look for either on every screen.
import calls { Edit }
import sim
import test_tabs { BrowserTab }
import unicode
import server/scenarios
import ../share/examples { somewhere }
import ../share/wording
import ./account { signed_in }
import ./fixtures { add_manuscript, establish, leaf_named, propose, stating }
import ./leaves
import ./main { play }
import ./records { LeafDetails }
import ./claims

with scenarios

// Hebrew and Arabic letters, an Arabic digit, a Hebrew ligature and an Adlam letter.
const leftward = "גو٢\u{fb4f}\u{1e900}"

// Unicode's Bidi_Control characters.
const marks = "\u{61c}\u{200e}\u{200f}\u{202a}\u{202b}\u{202c}\u{202d}\u{202e}"
  + "\u{2066}\u{2067}\u{2068}\u{2069}"

// Each of these ends a paragraph, and with it any isolate.
const breaks = "\u{1c}\u{1d}\u{1e}\u{85}\u{2029}"

fn any_of(choices: Str) -> Text { "{choices.chars.list()[Sim.below(choices.char_count())]}" }

// The initial tells the leaf from the others.
fn any_name(initial: Str) -> Text {
  var parts = List.filled_by(5, _ => any_of([leftward, marks, marks, breaks, "x1()"][Sim.below(5)]))
  parts.insert(Sim.below(parts.size + 1), initial)
  parts.join("")
}

fn letters(text: Str) -> List<Char> { text.chars.list().filter(unicode.is_letter) }
fn has_none(text: Str, these: Str) -> Bool { not these.chars.list().any(c => text.contains("{c}")) }

// By Unicode's rules, nothing that's between U+2068 and U+2069 can move what's outside them. So
// each such isolate has to hold one whole name, with nothing to end it early, and nothing that
// could turn the line may be left outside.
fn is_steady(shown: Str, names: [Text]) -> Bool {
  parts = shown.split_text("\u{2068}").list()
  has_none(parts[0], leftward + marks + breaks) and parts[1..].all(part => {
    (inside, some(outside)) = part.cut_text("\u{2069}") else return false
    names.any(name => letters(name) == letters(inside))
      and has_none(inside, marks + breaks)
      and has_none(outside, leftward + marks + breaks)
  })
}

fn check_screen(tab: BrowserTab, names: [Text]) {
  // A field has a box of its own, and shows its name just as it was typed.
  lines = tab.screen().lines().filter(line => not line.contains("<Short name")) + [tab.title()]
  expect lines.filter(line => not is_steady(line, names)) == []
}

test "no two names can turn a claim round" (_seed: u8) {
  (later, earlier) = (any_name("A"), any_name("B"))
  sentence = wording.sentence(later, somewhere, earlier)
  expect is_steady(sentence, [later, earlier])
  expect letters(sentence) == letters("{later} comes somewhere after {earlier}")
}

// It's slow to open every screen, so here each name has all three kinds of character at once.
test "no leaf's name can move the words around it, on any screen" with test_tabs {
  set_time_limit(120s)
  names = "A B C D E F G H".words().list().map(initial => "\u{2069}\u{202b}{initial}\u{2029}ג")
  play(() => {
    ed = signed_in("admin")
    book = add_manuscript(ed)
    details = List.filled_by(names.size, i => LeafDetails {
      ..leaf_named("{i}"),
      name: names[i],
      contents: "Psalms",
      first_words: "Beatus",
    })

    for it in details[..6] { _ = ed.send(Server.leaves.add(book, it)) }
    establish(ed, [(1, 2, 2), (1, 3, somewhere), (3, 2, somewhere), (1, 4, somewhere)])
    establish(ed, [(5, 4, somewhere), (5, 6, somewhere)])
    _ = (propose(ed, 4, 2, somewhere), propose(ed, 2, 1), propose(ed, 1, 4), propose(ed, 2, 6))
    _ = ed.send(Server.leaves.update(1, Edit.of(details[0], LeafDetails {
      ..details[0],
      name: names[6],
    })))

    tab = ed.open_tab("/review")
    sections = ["", "/leaves", "/claims", "/history", "/new-claim?earlier=1&later=4"]
    claims = [1, 7, 8, 9, 10].map(id => "/claims/{id}")
    for path in ["/review", "/leaves/1"] + claims + sections.map(it => "/manuscripts/1{it}") {
      tab.visit(path)
      check_screen(tab, names)
    }

    tab.type("Later leaf", "city")
    check_screen(tab, names)

    tab.visit("/leaves/3")
    tab.click("Remove")
    check_screen(tab, names)

    tab.visit("/manuscripts/1/leaves")
    tab.click("List a leaf")
    tab.type("Short name", names[7])
    tab.type("Collection", "City Library")
    for shelfmark in ["MS 1", "MS 7"] {
      tab.type("Shelfmark", shelfmark)
      tab.click("Add to the list")
      check_screen(tab, names)
    }

    missal = add_manuscript(ed, "A Missal")
    expect ed.send(Server.claims.propose(missal, stating(1, 2))) fails e
      and is_steady(e.message, names)
  })
}
