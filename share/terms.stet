// The words for a leaf's sides and fields, and for a claim's status and its evidence.

pub table Side | label: Str {
  recto        | "Recto"
  verso        | "Verso"
}

// The fields that say which leaf a claim is about, or that its screen shows as evidence.
pub table LeafField | label: Str {
  short_name        | "Short name"
  collection        | "Collection"
  shelfmark         | "Shelfmark"
  first_words       | "First words"
  last_words        | "Last words"
}

pub table Status | label: Str {
  open           | "Open"
  accepted       | "Accepted"
  rejected       | "Rejected"
  retired        | "Retired"
  withdrawn      | "Withdrawn"
}

pub table EvidenceKind | label: Str {
  text                 | "The text"
  catchword            | "Catchword or quire mark"
  foliation            | "Old foliation"
  traces               | "Offset, stain or wormhole"
  parchment            | "Parchment or ruling"
  decoration           | "Script or decoration"
  record               | "Catalogue or other record"
  other                | "Other evidence"
}
