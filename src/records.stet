// The rows that are saved. A form shows the message that follows each `where`.
import unicode
import server/backend_uploads { SavedFile }
import ../share/link { ClaimId, Distance, LeafId, Link }
import ../share/names
import ../share/terms { EvidenceKind, LeafField, Side, Status }

// ## Accounts

pub type AccountNumber = Int

// `rank` is a copy of the member's role, since a query that reads the State can't read that.
pub data Account { user_id: Text, rank: Int }

// ## Manuscripts

pub type Title = Text
  where not it.is_blank() and it.char_count() <= 120, "Enter a title of up to 120 characters."

pub type Line = Text where it.char_count() <= 300, "Keep this to 300 characters."
pub type Prose = Text where it.char_count() <= 5_000, "Keep this to 5,000 characters."

pub data ManuscriptDetails { title: Title, origin: Line = "", description: Prose = "" }
pub data Manuscript { details: ManuscriptDetails, added_by: Text }

// ## Leaves

pub type LeafName = Text
  where not it.is_blank() and it.char_count() <= 24, "Enter a name of up to 24 characters."

pub type Collection = Text
  where not it.is_blank() and it.char_count() <= 150, "Say who holds it, in up to 150 characters."

pub type Shelfmark = Text
  where not it.is_blank() and it.char_count() <= 100, "Enter a shelfmark of up to 100 characters."

pub data LeafDetails {
  name: LeafName,
  collection: Collection,
  shelfmark: Shelfmark,
  contents: Line = "",
  first_words: Line = "",
  last_words: Line = "",
  notes: Prose = "",
}

pub data Photo { id: Text, side: Side, file: SavedFile }

pub data Leaf {
  manuscript_id: Int,
  details: LeafDetails,
  added_by: Text,
  photos: List<Photo> = [],
  is_removed: Bool = false,
}

// Two rows that have the same key are the same piece of parchment.
pub fn Leaf.shelfmark_key(self) -> (Text, Text) {
  (plain(@details.collection), plain(@details.shelfmark))
}

pub fn Leaf.name_key(self) -> (Int, Text) { (@manuscript_id, plain(@details.name)) }

// Evens out case, and drops invisible marks and spacing, except for one space wherever spacing kept
// two numbers apart.
fn plain(typed: Str) -> Text {
  var kept = "", follows_digit = false, follows_space = false
  for c in typed.chars {
    if names.is_spacing(c) {
      follows_space = true
      continue
    }

    if names.is_invisible(c) { continue }
    if follows_digit and follows_space and unicode.is_digit(c) { kept.push(' ') }
    kept.push_char(c)
    follows_digit = unicode.is_digit(c)
    follows_space = false
  }

  with_one_i(unicode.name_key(kept))
}

// Turkish pairs ı with I and i with İ, and other languages pair i with I. So case can only be
// ignored if all four are one letter.
fn with_one_i(folded: Str) -> Text {
  var evened = "", is_on_i = false
  for c in unicode.nfd(folded).chars {
    if unicode.mark_category(c) is none { is_on_i = c is 'i' | 'ı' }
    if is_on_i and c == dot_above { continue }
    evened.push_char(if c == 'ı' { 'i' } else { c })
  }

  evened
}

const dot_above: Char = '\u{307}'

// ## Changes to a leaf that has claims

pub type Change =
  | reworded(LeafField, was: Text, now: Text)
  | photo_added(Side)
  | photo_removed(Side)
  | leaf_removed

// All that one save did to one leaf.
pub data Revision { changes: List<Change>, user_id: Text, at: Moment }

// ## Claims

pub type Evidence = Text
  where not it.is_blank() and it.char_count() <= 5_000,
    "Give your evidence, in up to 5,000 characters."

pub data Statement {
  earlier: LeafId,
  later: LeafId,
  distance: Distance?,  // It's none if the claim is that `later` came somewhere after.
  kind: EvidenceKind,
  evidence: Evidence,
  source: Line = "",
}

// A claim that was retired to make way for another has that one as `in_favor_of`.
pub data Ruling { editor_id: Text, at: Moment, reason: Prose, in_favor_of: ClaimId? = none }

pub type Standing =
  | open
  | withdrawn(Moment)
  | rejected(Ruling)
  | accepted(Ruling)
  | retired(Ruling, Ruling)  // Its acceptance, and then its retirement.

pub data Claim {
  manuscript_id: Int,
  statement: Statement,
  author_id: Text,
  proposed_at: Moment,
  standing: Standing = :open,
} where statement.earlier != statement.later

pub fn Claim.status(self) -> Status {
  match @standing {
    :open => :open
    :withdrawn(_) => :withdrawn
    :rejected(_) => :rejected
    :accepted(_) => :accepted
    :retired(_, _) => :retired
  }
}

// Whether it shapes the runs, or still might.
pub fn Claim.is_in_play(self) -> Bool { @standing is :open | :accepted(_) }

pub fn Claim.link(self, id: ClaimId) -> Link {
  Link { id, earlier: @statement.earlier, later: @statement.later, distance: @statement.distance }
}

pub type RemarkText = Text
  where not it.is_blank() and it.char_count() <= 5_000, "Write a remark of up to 5,000 characters."

pub data Remark { text: RemarkText, author_id: Text, at: Moment }
