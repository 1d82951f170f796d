// A manuscript to try the app on. The book and its collections are invented, but the psalms are
// real.
import calls
import server/backend { Staff, Tx }
import ../share/link { Distance, LeafId }
import ../share/terms { EvidenceKind }
import ./agreement
import ./claims
import ./labels
import ./leaves
import ./manuscripts
import ./records { Leaf, LeafDetails, ManuscriptDetails, Ruling, Standing, Statement }
import ./references { are_whole }
import ./rulings
import ./state { State }

const psalter = ManuscriptDetails {
  title: "The Wendlebury Psalter",
  origin: "East Anglia, about 1290",
  description: "An invented example. It was broken up by a dealer in 1924, and its leaves were sold one by one. Each has 18 lines of Gothic textura, with initials in gold and blue.",
}

const ashby = "Ashby College Library"
const marlow = "Marlow Museum of Art"
const osyth = "St Osyth's Priory"
const private = "Private collection"

table SampleLeaf | label: Str | collection: Str | shelfmark: Str | contents: Str | begins: Str
    | ends: Str {
  ashby_1   | "Ashby 1"    | ashby                    | "MS 41, f. 1"       | "Ps. 21:2–15"       | "Deus deus meus respice in me"     | "factum est cor meum tamquam cera"
  ashby_2   | "Ashby 2"    | ashby                    | "MS 41, f. 2"       | "Ps. 21:15–30"      | "liquescens in medio ventris mei"  | "manducaverunt et adoraverunt omnes"
  ashby_5   | "Ashby 5"    | ashby                    | "MS 41, f. 5"       | "Ps. 56:2–57:6"     | "sperabo donec transeat iniquitas" | "quae non exaudiet vocem"
  calendar  | "Calendar"   | marlow                   | "1951.3"            | "March and April"   | "KL Martius habet dies xxxi"       | "Sancti Erkenwaldi episcopi"
  lindqvist | "Lindqvist"  | private                  | "Lindqvist 18"      | "Ps. 55:2–56:2"     | "Miserere mei deus quoniam"        | "et in umbra alarum tuarum"
  litany    | "Litany"     | osyth                    | "Fragment 9"        | "Litany of virgins" | "Sancta Etheldreda ora"            | "Ab omni malo libera nos"
  marlow_7  | "Marlow 7"   | marlow                   | "1951.7"            | "Ps. 24:7–22"       | "Delicta iuventutis meae"          | "Libera deus Israel ex omnibus"
  marlow_8  | "Marlow 8"   | marlow                   | "1951.8"            | "Ps. 24:22–26:1"    | "tribulationibus suis"             | "Dominus illuminatio mea"
  marlow_12 | "Marlow 12"  | marlow                   | "1951.12"           | "Ps. 109:1–110:10"  | "Dixit dominus domino meo"         | "Initium sapientiae"
  okafor    | "Okafor"     | private                  | "Okafor 3"          | "Ps. 110:10–112:9"  | "timor domini"                     | "matrem filiorum laetantem"
  osyth_1   | "St Osyth 1" | osyth                    | "Fragment 1"        | "Ps. 50:3–16"       | "Miserere mei deus"                | "Libera me de sanguinibus"
  osyth_2   | "St Osyth 2" | osyth                    | "Fragment 2"        | "Ps. 50:16–51:11"   | "deus deus salutis meae"           | "in conspectu sanctorum tuorum"
  sale      | "Sale leaf"  | "Whereabouts unknown"    | "1962 sale, lot 14" | "Ps. 118:81–96"     | "Defecit in salutare tuum"         | "latum mandatum tuum nimis"
  tolland   | "Tolland"    | "Tolland Public Library" | "Leaf 22"           | "Ps. 21:30–23:2"    | "pingues terrae"                   | "Quia ipse super maria"
  verhaegen | "Verhaegen"  | private                  | "Verhaegen 6"       | "Ps. 23:2–24:6"     | "fundavit eum"                     | "quae a saeculo sunt"
  wrapper   | "Wrapper"    | ashby                    | "Binding waste 77"  | "Too worn to read"  | ""                                 | ""
}

type Outcome = open | accepted | rejected

const why_rejected = "Twenty psalms have to come between them."

table SampleClaim | earlier: SampleLeaf | later: SampleLeaf | distance: Distance
    | kind: EvidenceKind | outcome: Outcome | evidence: Str {
  wax       | :ashby_1   | :ashby_2   | 1 | :text       | :accepted | "Psalm 21:15 runs across the break: “tamquam cera / liquescens”."
  catchword | :ashby_2   | :tolland   | 1 | :catchword  | :accepted | "The catchword “pingues” survives at the foot of the verso."
  one_lost  | :tolland   | :marlow_7  | 2 | :text       | :accepted | "Fifteen verses are missing between them, which is one leaf in this hand."
  gold      | :marlow_7  | :marlow_8  | 1 | :traces     | :accepted | "The gold of the initial to Psalm 25 has offset onto the facing verso."
  miserere  | :osyth_1   | :osyth_2   | 1 | :text       | :accepted | "Psalm 50:16 runs across the break."
  conjoint  | :osyth_2   | :lindqvist | 3 | :parchment  | :accepted | "These were one sheet: a scar crosses the fold. Psalms 52 to 54 would fill the sheet inside it."
  wings     | :lindqvist | :ashby_5   | 1 | :text       | :accepted | "Psalm 56:2 runs across the break: “alarum tuarum / sperabo”."
  wisdom    | :marlow_12 | :okafor    | 1 | :text       | :accepted | "Psalm 110:10 runs across the break: “Initium sapientiae / timor domini”."
  numbered  | :okafor    | :sale      | 7 | :foliation  | :accepted | "An early owner numbered these 131 and 138. The second shows in the sale's plate."
  stain     | :calendar  | :ashby_1   | 1 | :traces     | :rejected | "Both have a water stain in the lower margin."
  seas      | :tolland   | :verhaegen | 1 | :text       | :open     | "Psalm 23:2 runs across the break: “super maria / fundavit eum”."
  initial   | :wrapper   | :marlow_7  | 1 | :decoration | :open     | "Under ultraviolet light the wrapper shows a large A, perhaps “Ad te domine” of Psalm 24."
  pencil    | :ashby_1   | :tolland   | 2 | :foliation  | :open     | "The dealer numbered these 26 and 28 in pencil."
  dealer    | :ashby_2   | :marlow_7  | 2 | :record     | :open     | "The dealer's stock book lists just one leaf between these two."
  worm      | :wrapper   | :ashby_5   | 4 | :traces     | :open     | "A wormhole in the outer margin narrows at a rate that suggests four leaves."
}

// It's all put in the name of the editor who loads it.
export mutation load(_: Staff, edit db: State, edit tx: Tx) -> Int {
  if db.manuscripts.all().values().any(it => it.details.title == psalter.title) {
    fail calls.invalid("The sample is already here.")
  }

  manuscript_id =
    manuscripts.insert(edit db, records.Manuscript { details: psalter, added_by: tx.user_id })
  ids = list_leaves(edit db, manuscript_id, tx.user_id)
  make_claims(edit db, manuscript_id, ids, Ruling { editor_id: tx.user_id, at: tx.now, reason: "" })
  manuscript_id
}

fn list_leaves(edit db: State, manuscript_id: Int, editor_id: Str) -> List<LeafId> {
  proved require db.manuscripts.row(manuscript_id) is not none
  claim if succeeds { labels.changed_leaves_are_distinct(old db, db) }
  claim if succeeds and are_whole(old db) { are_whole(db) }

  var ids = List<LeafId>()
  for leaf in SampleLeaf.all {
    invariant labels.changed_leaves_are_distinct(old db, db)
    invariant every key: LeafId {
      (old db).leaves.row(key) is none or identical(db.leaves.row(key), (old db).leaves.row(key))
    }

    invariant if are_whole(old db) { are_whole(db) }

    spec before = db
    id = leaves.insert(edit db, Leaf {
      manuscript_id,
      details: leaf.details(),
      added_by: editor_id,
    })

    proof labels.one_more_is_distinct(old db, before, db, id)
    ids.push(id)
  }

  ids
}

fn make_claims(edit db: State, manuscript_id: Int, ids: [LeafId], ruling: Ruling) {
  claim if succeeds {
    every other: Int {
      if agreement.is_at_risk(old db, db, other) { agreement.shows_a_book(db, other) }
    }
  }

  claim if succeeds and are_whole(old db) { are_whole(db) }

  for example in SampleClaim.all {
    invariant if are_whole(old db) { are_whole(db) }
    invariant every other: Int {
      if agreement.is_at_risk(old db, db, other) { agreement.shows_a_book(db, other) }
    }

    spec before = db
    id = claims.insert(edit db, manuscript_id, example.statement(ids), ruling.editor_id, ruling.at)
    match example.outcome {
      :open => {}
      :accepted => rulings.accept_one(edit db, id, ruling)
      :rejected => rulings.reject_one(edit db, id, Ruling { ..ruling, reason: why_rejected })
    }

    proof agreement.only_gains_matter(before, db)
  }
}

fn SampleLeaf.details(self) -> LeafDetails {
  LeafDetails {
    name: @label,
    collection: @collection,
    shelfmark: @shelfmark,
    contents: @contents,
    first_words: @begins,
    last_words: @ends,
  }
}

fn SampleClaim.statement(self, ids: [LeafId]) -> Statement {
  Statement {
    earlier: ids[Int(@earlier)],
    later: ids[Int(@later)],
    distance: @distance,
    kind: @kind,
    evidence: @evidence,
  }
}
