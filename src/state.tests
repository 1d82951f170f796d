// These tests break each rule in `State.rules` on purpose. The mutations never do, so nothing else
// would notice if a rule were weakened or removed.
import ../share/examples { bound_at, somewhere }
import ./fixtures { leaf_named, stating }
import ./records { Change, LeafDetails, ManuscriptDetails, Ruling, Standing, Statement }

fn manuscript_by(added_by: Str, title: records.Title = "Psalter") -> Manuscript {
  Manuscript { details: ManuscriptDetails { title }, added_by }
}

fn leaf_by(added_by: Str, name: Str, manuscript_id: Int = 1) -> Leaf {
  Leaf { manuscript_id, details: leaf_named(name), added_by }
}

fn anns_claim(statement: Statement, standing: Standing = :open) -> Claim {
  Claim { manuscript_id: 1, statement, author_id: "ann", proposed_at: Moment.epoch(), standing }
}

const anns_remark = Remark { text: "See the plate.", author_id: "ann", at: Moment.epoch() }

fn ruling_by(editor_id: Str) -> Ruling { Ruling { editor_id, at: Moment.epoch(), reason: "So." } }

// Ann has added two manuscripts, listed four leaves under the first, and made three claims and a
// remark.
fn sample_state() -> State {
  var sample = State {}
  sample.names.insert("ann", "A.")
  sample.accounts.insert(1, Account { user_id: "ann", rank: 0 })
  for id in 1..=2 { sample.manuscripts.insert(id, manuscript_by("ann")) }
  for id in 1..=4 { sample.leaves.insert(id, leaf_by("ann", "{id}")) }
  sample.claims.insert(1, anns_claim(stating(1, 2)))
  sample.claims.insert(2, anns_claim(stating(1, 2, distance: 2), :accepted(ruling_by("ed"))))
  sample.claims.insert(3, anns_claim(stating(1, 3)))
  sample.remarks.insert((1, "a"), anns_remark)
  sample
}

// Whether the rules let someone make this edit. Ed is an editor, and the rest are scholars.
fn is_allowed(user_id: Str, make_edit: fn(edit State)) -> Bool {
  is_allowed_from(sample_state(), user_id, make_edit)
}

fn is_allowed_from(before: State, user_id: Str, make_edit: fn(edit State)) -> Bool {
  role = if user_id == "ed" { Role.editor } else { Role.scholar }
  var after = copy before, tx = saved_state.fake_tx(user_id, Moment.epoch(), role.rank())
  make_edit(edit after)

  // Otherwise the rule about events would refuse each edit of a claim, and hide the other rules.
  for (id, saved) in after.claims.all().to_list() {
    if before.claims.get(id)?.status() != saved.status() { after.save_event(id, saved) }
  }

  saved_state.run_rules(before, after, edit tx)
  tx.broken_rule is none
}

// Tries one rule alone, on an edit that another would refuse too.
fn keeps(rule: fn(State, State) -> Bool, before: State, make_edit: fn(edit State)) -> Bool {
  var after = copy before
  make_edit(edit after)
  rule(before, after)
}

test "only an editor can set someone else's name" {
  expect is_allowed(each("ann", "ed"), db => db.names.put("ann", "Ann"))
  expect not is_allowed("bo", db => db.names.put("ann", "Ann"))
}

test "an account's number is never changed or reused" {
  rule = integrity.keeps_account_numbers
  expect keeps(rule, sample_state(), db => db.accounts.put(1, Account { user_id: "ann", rank: 1 }))
  expect not keeps(rule, sample_state(), db => db.accounts.put(1, Account {
    user_id: "bo",
    rank: 0,
  }))

  expect not is_allowed(each("ann", "ed"), db => db.accounts.remove(1))
}

test "each account has a number, and a true copy of its role" {
  expect not is_allowed("bo", db => db.names.put("bo", "Bo"))
  expect not is_allowed("ann", db => db.accounts.put(1, Account { user_id: "ann", rank: 1 }))
}

test "nothing is added in someone else's name" {
  user = each("ann", "bo", "ed")
  expect is_allowed(user, db => db.manuscripts.put(9, manuscript_by("ann"))) == (user == "ann")
  expect is_allowed(user, db => db.leaves.put(9, leaf_by("ann", "Z"))) == (user == "ann")
  expect is_allowed(user, db => db.claims.put(9, anns_claim(stating(2, 3)))) == (user == "ann")
  expect is_allowed(user, db => db.remarks.put((1, "b"), anns_remark)) == (user == "ann")
}

test "only an editor can change what someone else added" {
  user = each("ann", "bo", "ed")
  may = user != "bo"
  expect is_allowed(user, db => db.manuscripts.put(1, manuscript_by("ann", "Missal"))) == may
  expect is_allowed(user, db => db.manuscripts.remove(2)) == may
  expect is_allowed(user, db => db.leaves.put(4, leaf_by("ann", "Z"))) == may
  expect is_allowed(user, db => db.remarks.remove((1, "a"))) == may
}

test "not even an editor can reword a remark, or take over what someone else added" {
  reworded = Remark { ..anns_remark, text: "I was wrong." }
  expect not is_allowed(each("ann", "ed"), db => db.remarks.put((1, "a"), reworded))
  expect not is_allowed("ed", db => db.remarks.put((1, "a"), Remark {
    ..anns_remark,
    author_id: "ed",
  }))

  expect not is_allowed("ed", db => db.manuscripts.put(1, manuscript_by("ed")))
  expect not is_allowed("ed", db => db.leaves.put(4, leaf_by("ed", "4")))
}

fn labeled(name: Str, shelfmark: Str, manuscript_id: Int = 1) -> Leaf {
  Leaf { manuscript_id, details: LeafDetails { ..leaf_named(name), shelfmark }, added_by: "ann" }
}

test "no leaf is given another's shelfmark or name" {
  id = each(4, 9)  // An edit, and a new leaf.
  expect not is_allowed("ann", db => db.leaves.put(id, labeled("Z", "ms1", each(1, 2))))
  expect not is_allowed("ann", db => db.leaves.put(id, labeled(" 1", "MS Z")))
  elsewhere = labeled("1", "MS Z", manuscript_id: 2)
  expect keeps(integrity.gives_only_free_labels, sample_state(), db => db.leaves.put(id, elsewhere))
  expect is_allowed("ann", db => db.leaves.put(9, elsewhere))
}

test "a saved leaf may keep a label that it shares, but can't come to share one" {
  twin = labeled("1\u{200b}", "MS1")
  var saved = sample_state()
  saved.leaves.insert(5, twin)
  saved.leaves.insert(6, Leaf { ..twin, is_removed: true })
  saved.leaves.insert(7, labeled("2", "MS 7", manuscript_id: 2))

  expect is_allowed_from(saved, "ann", db => db.leaves.put(5, labeled("Z", "MS1")))
  expect is_allowed_from(saved, "ann", db => db.leaves.put(5, labeled("1\u{200b}", "MS Z")))
  expect is_allowed_from(saved, "ann", db => db.leaves.put(5, Leaf { ..twin, is_removed: true }))

  expect not is_allowed_from(saved, "ann", db => db.leaves.put(5, labeled("Z", "MS 1")))
  expect not is_allowed_from(saved, "ann", db => db.leaves.put(5, labeled("1", "MS Z")))
  expect not is_allowed_from(saved, "ann", db => db.leaves.put(6, labeled("Z", "MS1")))
  expect not is_allowed_from(saved, "ann", db => db.leaves.put(6, labeled("1\u{200b}", "MS Z")))
  expect not is_allowed_from(saved, "ann", db => db.leaves.put(7, labeled("2", "MS 7")))

  for (id, leaf) in [
    (6, labeled("Z", "MS1")),
    (6, labeled("1\u{200b}", "MS Z")),
    (7, labeled("2", "MS 7")),
  ] {
    expect not keeps(integrity.gives_only_free_labels, saved, db => db.leaves.put(id, leaf))
  }
}

// An edit of each field that's recorded, and what the record has to say of it.
fn rewordings(was: LeafDetails) -> List<(LeafDetails, Change)> {
  [
    (LeafDetails { ..was, name: "Z" }, :reworded(:short_name, was.name, "Z")),
    (LeafDetails { ..was, collection: "Z" }, :reworded(:collection, was.collection, "Z")),
    (LeafDetails { ..was, shelfmark: "Z" }, :reworded(:shelfmark, was.shelfmark, "Z")),
    (LeafDetails { ..was, first_words: "Z" }, :reworded(:first_words, was.first_words, "Z")),
    (LeafDetails { ..was, last_words: "Z" }, :reworded(:last_words, was.last_words, "Z")),
  ]
}

fn record(
  edit db: State,
  id: LeafId,
  user_id: Str,
  changes: [Change],
  at: Moment = Moment.epoch(),
) {
  db.last_revision += 1
  db.revisions.insert((id, db.last_revision), Revision { changes, user_id, at })
}

test "a leaf that has claims only changes on the record" {
  id = each(1, 3, 4)  // Leaf 4 has no claims.
  listed = leaf_by("ann", "{id}")
  edits = rewordings(listed.details)
  for (details, change) in edits {
    reworded = Leaf { ..listed, details }
    expect is_allowed("ed", db => db.leaves.put(id, reworded)) == (id == 4)
    for (_, told) in edits {
      is_saved = is_allowed("ed", db => {
        db.leaves.put(id, reworded)
        record(edit db, id, "ed", [told])
      })

      expect is_saved == (told == change)
    }
  }

  removing = Leaf { ..listed, is_removed: true }
  rule = integrity.records_changes_to_leaves
  expect keeps(rule, sample_state(), db => db.leaves.put(id, removing)) == (id == 4)
}

test "a revision is true, and is never altered or removed" {
  var saved = sample_state()
  record(edit saved, 1, "ann", [:photo_added(:recto)])
  user = each("ann", "ed")
  expect not is_allowed_from(saved, user, db => db.revisions.remove((1, 1)))
  expect not is_allowed_from(saved, user, db => { db.last_revision = 0 })
  expect not is_allowed_from(saved, user, db => {
    _ = db.revisions.update((1, 1), it => { it.changes = [] })
  })

  for invented in [Change.photo_added(:recto), :photo_removed(:recto), :leaf_removed] {
    expect not is_allowed(user, db => record(edit db, 1, user, [invented]))
  }

  (details, change) = rewordings(leaf_named("1"))[3]
  (signer, delay) = (each("ann", "ed"), each(0s, 1s))
  is_saved = is_allowed(user, db => {
    db.leaves.put(1, Leaf { ..leaf_by("ann", "1"), details })
    record(edit db, 1, signer, [change], at: Moment.epoch() + delay)
  })

  expect is_saved == (signer == user and delay == 0s)
}

test "a claim's events keep their places among the revisions" {
  var saved = sample_state()
  saved.events.insert((1, "open"), 0)
  saved.last_revision = 5
  expect not is_allowed_from(saved, "ed", db => db.events.put((1, "open"), 5))
  expect not is_allowed_from(saved, "ed", db => db.events.remove((1, "open")))
  expect not is_allowed_from(saved, "ed", db => db.events.put((1, "rejected"), 4))

  rule = integrity.places_events_among_revisions
  (id, rejected) = (each(1, 9), anns_claim(stating(1, 2), :rejected(ruling_by("ed"))))
  expect keeps(rule, saved, db => db.save_event(id, rejected))
  expect not keeps(rule, saved, db => db.claims.put(id, rejected))
}

test "only an editor renames a leaf that has claims" {
  // Leaf 1 is the earlier of its claims, 3 is the later of one that's been withdrawn, and 4 has
  // none.
  var saved = sample_state()
  saved.claims.put(3, anns_claim(stating(1, 3), :withdrawn(Moment.epoch())))
  (user, id) = (each("ann", "ed"), each(1, 3, 4))
  listed = leaf_by("ann", "{id}")
  for (details, change) in rewordings(listed.details)[..3] {
    is_saved = is_allowed_from(saved, user, db => {
      db.leaves.put(id, Leaf { ..listed, details })
      record(edit db, id, user, [change])
    })

    expect is_saved == (user == "ed" or id == 4)
  }

  torn = Leaf { ..listed, details: LeafDetails { ..listed.details, notes: "Torn." } }
  expect is_allowed_from(saved, user, db => db.leaves.put(id, torn))
}

test "a leaf's manuscript exists" {
  expect not is_allowed("ann", db => db.manuscripts.remove(1))
  expect not is_allowed("ann", db => db.leaves.put(9, leaf_by("ann", "Z", manuscript_id: 9)))
}

test "a claim is never reworded or deleted" {
  user = each("ann", "ed")
  expect not is_allowed(user, db => db.claims.put(1, anns_claim(stating(1, 2, distance: 2))))
  expect not is_allowed(user, db => db.claims.remove(1))
}

test "a claim's leaves are its manuscript's" {
  expect not is_allowed("ann", db => db.claims.put(9, anns_claim(stating(1, 9))))
  expect not is_allowed("ann", db => db.leaves.put(1, leaf_by("ann", "1", manuscript_id: 2)))
  expect not is_allowed("ann", db => db.leaves.remove(2))
  expect not keeps(integrity.claims_have_leaves, sample_state(), db => db.leaves.remove(2))
  expect not keeps(
    integrity.claims_have_leaves,
    sample_state(),
    db => db.leaves.put(1, leaf_by("ann", "1", manuscript_id: 2)),
  )
  id = each(1, 2, 3, 4)
  removed = Leaf { ..leaf_by("ann", "{id}"), is_removed: true }
  expect is_allowed("ann", db => db.leaves.put(id, removed)) == (id == 4)
}

fn may_set(user_id: Str, id: ClaimId, standing: Standing) -> Bool {
  is_allowed(user_id, db => {
    _ = db.claims.update(id, saved => { saved.standing = copy standing })
  })
}

test "only an editor rules on a claim, and only once" {
  user = each("ann", "bo", "ed")
  (own, eds) = (ruling_by(user), ruling_by("ed"))
  expect may_set(user, 3, :withdrawn(Moment.epoch())) == (user == "ann")
  expect may_set(user, 3, :accepted(own)) == (user == "ed")
  expect may_set(user, 3, :rejected(own)) == (user == "ed")
  expect may_set(user, 2, :retired(eds, own)) == (user == "ed")

  expect not may_set(user, 3, :accepted(ruling_by("flo")))
  expect not may_set(user, 3, :retired(own, own))
  expect not may_set(user, 2, :retired(ruling_by("flo"), own))
  expect not may_set(user, 2, :open) and not may_set(user, 2, :rejected(own))
  expect not may_set(user, 2, :withdrawn(Moment.epoch()))
}

test "rejecting or retiring a claim takes a reason, but accepting one doesn't" {
  silent = Ruling { ..ruling_by("ed"), reason: each("", " ") }
  expect not may_set("ed", 3, :rejected(silent))
  expect not may_set("ed", 2, :retired(ruling_by("ed"), silent))
  expect may_set("ed", 3, :accepted(silent))
}

test "a claim only gives way to one that's accepted with it" {
  // Claim 4 was accepted earlier, and claim 5 is in another manuscript.
  accepted = Standing.accepted(ruling_by("ed"))
  var saved = sample_state()
  for id in 5..=6 {
    saved.leaves.insert(id, leaf_by("ann", "{id}", manuscript_id: 2))
  }

  saved.claims.insert(4, anns_claim(stating(3, 4), accepted))
  saved.claims.insert(5, Claim { ..anns_claim(stating(5, 6)), manuscript_id: 2 })

  successor = each(1, 3, 4, 5, 9)
  retired = Standing.retired(ruling_by("ed"), Ruling { ..ruling_by("ed"), in_favor_of: successor })
  is_saved = is_allowed_from(saved, "ed", db => {
    _ = db.claims.update(2, it => { it.standing = copy retired })
    for id in [1, 5] {
      _ = db.claims.update(id, it => { it.standing = copy accepted })
    }
  })

  expect is_saved == (successor == 1)
}

test "a leaf is never moved, or changed once it's removed" {
  removed = Leaf { ..leaf_by("ann", "5", manuscript_id: 2), is_removed: true }
  var saved = sample_state()
  saved.leaves.insert(5, removed)
  expect not is_allowed_from(
    saved,
    "ed",
    db => db.leaves.put(4, leaf_by("ann", "4", manuscript_id: 2)),
  )
  expect not is_allowed_from(saved, "ed", db => db.leaves.remove(each(4, 5)))
  expect not is_allowed_from(saved, "ed", db => db.leaves.put(5, Leaf {
    ..removed,
    is_removed: false,
  }))

  expect not is_allowed_from(saved, "ed", db => db.leaves.put(5, Leaf {
    ..removed,
    details: leaf_named("Z"),
  }))
}

test "a manuscript is only deleted with removed leaves, and with other people's by an editor" {
  (is_removed, user, lister) = (each(true, false), each("ann", "ed"), each("ann", "bo"))
  var saved = sample_state()
  saved.leaves.insert(5, Leaf { ..leaf_by(lister, "5", manuscript_id: 2), is_removed })
  is_saved = is_allowed_from(saved, user, db => {
    db.leaves.remove(5)
    db.manuscripts.remove(2)
  })

  expect is_saved == (is_removed and (user == "ed" or user == lister))
}

test "accepted claims never contradict each other" {
  accepted = Standing.accepted(ruling_by("ed"))
  expect not may_set("ed", 1, accepted)
  distance = each(1, 2, 3)
  eds_claim = Claim { ..anns_claim(stating(1, 3, distance), accepted), author_id: "ed" }
  expect is_allowed("ed", db => db.claims.put(9, eds_claim)) == (distance != 2)
}

test "a contradiction is found among all the saved claims, but not across manuscripts" {
  var saved = sample_state()
  expect integrity.stored_claims_agree(State {}, saved)
  manuscript_id = each(1, 2)
  accepted = anns_claim(stating(1, 2), :accepted(ruling_by("ed")))
  saved.claims.insert(9, Claim { ..accepted, manuscript_id })
  expect integrity.stored_claims_agree(State {}, saved) == (manuscript_id == 2)
}

test "an order is only accepted with a book that bears out every accepted claim, and that's kept" {
  order = Claim {
    ..anns_claim(stating(2, 3, somewhere), :accepted(ruling_by("ed"))),
    author_id: "ed",
  }

  var saved = sample_state()
  saved.claims.insert(9, order)
  expect not is_allowed("ed", db => db.claims.put(9, order))
  expect not integrity.stored_claims_agree(State {}, saved)

  // Claim 2 has leaf 2 two leaves after leaf 1.
  folios = each([1, 3, 4], [1, 3, 2], [1, 2, 4], [1, 3, 3])
  is_true = folios == [1, 3, 4]
  is_saved = is_allowed("ed", db => {
    db.claims.put(9, order)
    db.books.put(1, bound_at(folios))
  })

  expect is_saved == is_true
  saved.books.put(1, bound_at([1, 3, 5]))
  expect integrity.stored_claims_agree(State {}, saved)
  expect is_allowed_from(saved, "ed", db => db.books.put(1, bound_at(folios))) == is_true
  expect not is_allowed_from(saved, "ed", db => db.books.remove(1))
}
