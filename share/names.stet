// The characters in a leaf's labels that can't be seen, and how its short name goes on a screen.
import unicode

// It shows nothing, but has width. U+2800 is the blank of Braille.
pub fn is_spacing(c: Char) -> Bool { c.is_space() or c == '\u{2800}' }

// It has no width, even if it's called a space. Unicode's list leaves out the control characters,
// and four marks for annotations and embedded objects.
pub fn is_invisible(c: Char) -> Bool {
  unicode.is_default_ignorable(c)
    or c is '\u{fff9}'..='\u{fffc}'
    or (c is '\0'..='\u{1f}' | '\u{7f}'..='\u{9f}' and not c.is_space())
}

// A browser reorders a line around right-to-left text, which can turn a claim into its opposite. So
// this drops the name's own direction marks. If it has any right-to-left text, it's put in an
// isolate, where it reads by its first letter and can't move anything outside.
pub fn shown(name: Str) -> Text {
  var kept = "", needs_isolate = false
  for c in name.chars {
    if is_direction_mark(c) { continue }
    kept.push_char(if ends_an_isolate(c) { ' ' } else { c })
    if is_right_to_left(c) { needs_isolate = true }
  }

  if needs_isolate { "\u{2068}{kept}\u{2069}" } else { kept }
}

expect shown("\u{202b}Hale\u{200f}") == "Hale"
expect shown("\u{2069}גניזה\u{2029}2") == "\u{2068}גניזה 2\u{2069}"

fn is_direction_mark(c: Char) -> Bool {
  c is '\u{61c}' | '\u{200e}' | '\u{200f}' | '\u{202a}'..='\u{202e}' | '\u{2066}'..='\u{2069}'
}

// These are the tabs, and the breaks between lines and paragraphs.
fn ends_an_isolate(c: Char) -> Bool {
  c is '\t'..='\r' | '\u{1c}'..='\u{1f}' | '\u{85}' | '\u{2028}' | '\u{2029}'
}

// Unicode keeps these ranges for right-to-left scripts and their digits.
fn is_right_to_left(c: Char) -> Bool {
  c is '\u{590}'..='\u{8ff}' | '\u{fb1d}'..='\u{fdff}' | '\u{fe70}'..='\u{fefc}'
    or c is '\u{10800}'..='\u{10fff}' | '\u{1e800}'..='\u{1efff}'
}
