// These tests break each rule in `State.rules` on purpose. The mutations never do, so nothing else
// would notice if a rule were weakened or removed.
import ./records { ManuscriptDetails }

fn manuscript_by(added_by: Str, title: records.Title = "Psalter") -> Manuscript {
  Manuscript { details: ManuscriptDetails { title }, added_by }
}

// Ann has added a manuscript.
fn sample_state() -> State {
  var sample = State {}
  sample.manuscripts.insert(1, manuscript_by("ann"))
  sample
}

// Whether the rules let someone make this edit. Ed is an editor, and the rest are scholars.
fn is_allowed(user_id: Str, make_edit: fn(edit State)) -> Bool {
  before = sample_state()
  role = if user_id == "ed" { Role.editor } else { Role.scholar }
  var after = copy before, tx = saved_state.fake_tx(user_id, Moment.epoch(), role.rank())
  make_edit(edit after)
  saved_state.run_rules(before, after, edit tx)
  tx.broken_rule is none
}

test "only an editor can set someone else's name" {
  expect is_allowed(each("ann", "ed"), db => db.names.put("ann", "Ann"))
  expect not is_allowed("bo", db => db.names.put("ann", "Ann"))
}

test "nothing is added in someone else's name" {
  user = each("ann", "bo", "ed")
  expect is_allowed(user, db => db.manuscripts.put(2, manuscript_by("ann"))) == (user == "ann")
}

test "only an editor can change what someone else added" {
  user = each("ann", "bo", "ed")
  may = user != "bo"
  expect is_allowed(user, db => db.manuscripts.put(1, manuscript_by("ann", "Missal"))) == may
  expect is_allowed(user, db => db.manuscripts.remove(1)) == may
}
