// The rows that are saved. A form shows the message that follows each `where`.

// ## Manuscripts

pub type Title = Text
  where not it.is_blank() and it.char_count() <= 120, "Enter a title of up to 120 characters."

pub type Line = Text where it.char_count() <= 300, "Keep this to 300 characters."
pub type Prose = Text where it.char_count() <= 5_000, "Keep this to 5,000 characters."

pub data ManuscriptDetails { title: Title, origin: Line = "", description: Prose = "" }
pub data Manuscript { details: ManuscriptDetails, added_by: Text }
