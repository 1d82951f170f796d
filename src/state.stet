// What the server saves, and the rules that it follows. Rows are held in memory, and each change is
// synced to a log on disk before the reply is sent.
import server/attachments
import server/members
import server/saved_state
import server/store
import ../share/accepted { Accepted }
import ../share/book { Book }
import ../share/link { Binding, ClaimId, LeafId, Link, is_possible }
import ../share/terms { Status }
import ./agreement
import ./integrity
import ./labels
import ./records { Account, AccountNumber, Claim, Leaf, Manuscript, Remark, Revision }
import ./references
import ./roles { Role }

// A form shows the message that follows each `where`.
pub type UserName = Text
  where not it.is_blank() and it.char_count() <= 100, "Enter a name of up to 100 characters."

// Everyone who is signed in may read all of these rows.
pub type State {
  // By user id. Show these to others, and not email addresses.
  pub names: store.Table<Text, UserName> = store.Table(),
  // A row stays even if its invitation is withdrawn, so that its number is never given again.
  pub accounts: store.Table<AccountNumber, Account, store.InMemory, AccountIndexes> = store.Table(),
  pub manuscripts: store.Table<Int, Manuscript> = store.Table(),
  pub leaves: store.Table<LeafId, Leaf, store.InMemory, LeafIndexes> = store.Table(),
  pub claims: store.Table<ClaimId, Claim, store.InMemory, ClaimIndexes> = store.Table(),
  // By manuscript. While it has any accepted orders, this bears out all its accepted claims.
  // Finding such a book can take too many tries, so it's kept, and the invariants only have to
  // check it.
  pub books: store.Table<Int, Book> = store.Table(),
  pub remarks: store.Table<(ClaimId, Text), Remark> = store.Table(),
  // Revisions are numbered across all leaves, in the order that they were saved.
  pub revisions: store.Table<(LeafId, Int), Revision> = store.Table(),
  // An event is a claim's taking a status. This has the last revision there had been by then, by
  // the claim and that status's name. Times couldn't put the two in order, since they can tie, and
  // the clock can be set back.
  pub events: store.Table<(ClaimId, Text), Int> = store.Table(),

  // The numbers that were last given out. None is given twice, so a link never changes its meaning.
  pub last_manuscript_id: Int = 0,
  pub last_leaf_id: LeafId = 0,
  pub last_revision: Int = 0,
}

// That table keeps the name that it was first saved under.
pub State is store.Tables { events as "steps" }

pub data AccountIndexes { user_id: store.Index<Text> }

pub AccountIndexes is store.Indexes<AccountNumber, Account> {
  fn add_keys(edit self, _number: AccountNumber, account: Account) {
    @user_id.add_unique(account.user_id)
  }
}

pub data LeafIndexes {
  manuscript: store.Index<Int>,
  shelfmark: store.Index<(Text, Text)>,
  name: store.Index<(Int, Text)>,
}

pub LeafIndexes is store.Indexes<LeafId, Leaf> {
  fn add_keys(edit self, _id: LeafId, leaf: Leaf) {
    @manuscript.add(leaf.manuscript_id)
    if leaf.is_removed { return }

    // Leaves that an earlier release saved may share a key, and the server wouldn't start on those
    // if these were unique. `State.rules` stops any more.
    @shelfmark.add(leaf.shelfmark_key())
    @name.add(leaf.name_key())
  }
}

pub data ClaimIndexes {
  manuscript: store.Index<Int>,
  open: store.Index<Int>,
  leaf: store.Index<LeafId>,
}

pub ClaimIndexes is store.Indexes<ClaimId, Claim> {
  fn add_keys(edit self, _id: ClaimId, saved: Claim) {
    @manuscript.add(saved.manuscript_id)
    if saved.standing is :open { @open.add(saved.manuscript_id) }
    @leaf.add(saved.statement.earlier)
    @leaf.add(saved.statement.later)
  }
}

pub const database = saved_state.Database<State>.new()

// Users sign in with an email address that they've shown is theirs. Their session is in a cookie.
pub const store_options: saved_state.Options = saved_state.Options {
  members: members.Options {
    token_transport: :cookie,
    names: :confirmed_emails,
    // So that an admin who leaves can be removed by another.
    top_role: Role.admin.rank(),
  },
  // Anyone can join, so there's a limit on how much of the disk their photographs can take.
  files: attachments.Options {
    max_bytes_per_owner: 4_000_000_000,
    max_files_per_owner: 5_000,
    max_bytes_total: 40_000_000_000,
  },
}

pub State is saved_state.Stored {
  keeps_members = true
  keeps_jobs = true
  keeps_files = true
  staff_role = Role.editor.rank()  // The lowest rank for an export that takes `Staff`.

  // This runs after every change, whichever mutation, job or sign-up made it. If a rule is broken,
  // nothing is saved. `stet prove` shows that no mutation breaks a rule that has a
  // `proved require`.
  fn rules(before: State, after: State, edit tx: saved_state.Tx) {
    // A new table won't compile until it's listed here, as a reminder to give it a rule.
    State {
      names,
      accounts: _,
      manuscripts: _,
      leaves: _,
      claims: _,
      books: _,
      remarks: _,
      revisions: _,
      events: _,
      last_manuscript_id: _,
      last_leaf_id: _,
      last_revision: _,
    } = after

    is_editor = tx.role >= Role.editor.rank()

    only_own_name = names.all_changes(before.names, (member_id, _, _) => member_id == tx.user_id)
    kept_own_name =
      tx.keeps_rule("only an editor can set someone else's name", only_own_name or is_editor)
    proved require kept_own_name

    has_same_numbers = integrity.keeps_account_numbers(before, after)
    kept_numbers = tx.keeps_rule("an account's number is never changed or reused", has_same_numbers)
    proved require kept_numbers

    are_enrolled = integrity.enrolls_accounts(before, after, tx.members)
    tx.guard_rule("each account has a number, and a true copy of its role", are_enrolled)

    only_own_rows = integrity.changes_only_own_rows(before, after, tx.user_id)
    kept_own_rows =
      tx.keeps_rule("only an editor can change what someone else added", only_own_rows or is_editor)
    proved require kept_own_rows

    keeps_labels = is_editor or integrity.renames_no_claimed_leaf(before, after)
    kept_labels = tx.keeps_rule("only an editor renames a leaf that has claims", keeps_labels)
    proved require kept_labels

    in_own_name = integrity.adds_in_own_name(before, after, tx.user_id)
    kept_in_own_name = tx.keeps_rule("nothing is added in someone else's name", in_own_name)
    proved require kept_in_own_name

    has_same_authors = integrity.keeps_authorship(before, after)
    kept_authors =
      tx.keeps_rule("no remark is reworded, and nothing changes hands", has_same_authors)
    proved require kept_authors

    is_unaltered = integrity.changes_only_standings(before, after)
    kept_unaltered = tx.keeps_rule("a claim is never reworded or deleted", is_unaltered)
    proved require kept_unaltered

    is_in_order = integrity.moves_claims_in_order(before, after, tx.user_id, is_editor)
    kept_in_order = tx.keeps_rule("only an editor rules on a claim, and only once", is_in_order)
    proved require kept_in_order

    has_reasons = integrity.gives_reasons(before, after)
    kept_reasons = tx.keeps_rule("rejecting or retiring a claim takes a reason", has_reasons)
    proved require kept_reasons

    has_successors = integrity.retires_only_for_accepted(before, after)
    kept_successors =
      tx.keeps_rule("a claim only gives way to one that's accepted with it", has_successors)
    proved require kept_successors

    leaves_in_order = integrity.moves_leaves_in_order(before, after)
    kept_leaves =
      tx.keeps_rule("a leaf is never moved, or changed once it's removed", leaves_in_order)
    proved require kept_leaves

    is_on_record = integrity.records_changes_to_leaves(before, after)
    kept_on_record =
      tx.keeps_rule("a leaf that has claims only changes on the record", is_on_record)
    proved require kept_on_record

    are_true = integrity.adds_only_true_revisions(before, after, tx.user_id, tx.now)
    kept_true = tx.keeps_rule("a revision is true, and is never altered or removed", are_true)
    proved require kept_true

    are_placed = integrity.places_events_among_revisions(before, after)
    kept_placed =
      tx.keeps_rule("a claim's events keep their places among the revisions", are_placed)
    proved require kept_placed

    // A leaf that was listed twice could be put in two positions.
    are_distinct = integrity.gives_only_free_labels(before, after)
    kept_distinct = tx.keeps_rule("no leaf is given another's shelfmark or name", are_distinct)
    proved require kept_distinct

    // These never run. The `if` leaves out the tests that break a rule on purpose.
    if not tx.skips_proof {
      proved require labels.makes_no_twins(before, after)
      proved require if references.are_whole(before) { references.are_whole(after) }
    }
  }

  // These are tested after every change too, and on all the rows when a new release starts.
  fn invariants(before: State, after: State, edit checks: saved_state.Checks) {
    all_agree = integrity.accepted_claims_agree(before, after)
    kept_agreement = checks.keeps_rule("accepted claims never contradict each other", all_agree)
    proved require kept_agreement

    stored_agree = integrity.stored_claims_agree(before, after)
    checks.guard_rule("the accepted claims that were saved agree", stored_agree)

    // So every manuscript has a book at all times, whichever release saved its claims.
    prove if checks.have_passed() { stored_agree }
    proof agreement.only_gains_matter(before, after)
    proved require if agreement.all_have_books(before) and checks.have_passed() {
      agreement.all_have_books(after)
    }

    // So a release always starts on what this one has saved, however tangled that is.
    proved require if agreement.all_show_books(before) and checks.have_passed() {
      agreement.all_show_books(after)
    }

    have_manuscripts = integrity.leaves_have_manuscripts(before, after)
    checks.guard_rule("a leaf's manuscript exists", have_manuscripts)

    have_leaves = integrity.claims_have_leaves(before, after)
    checks.guard_rule("a claim's leaves are its manuscript's", have_leaves)
    proved require if references.are_whole(before) and checks.have_passed() {
      references.are_whole(after)
    }
  }
}

// Saves a claim that has just been proposed, ruled on or withdrawn.
pub fn State.save_event(edit self, id: ClaimId, saved: Claim) {
  @events.insert((id, saved.status().name), @last_revision)
  @claims.put(id, saved)
}

// An event that an earlier release saved has no row, and came before any revision.
pub fn State.revision_before(self, id: ClaimId, status: Status) -> Int {
  @events.get((id, status.name)) else 0
}

pub fn State.accepted_links(self, manuscript_id: Int) -> List<Link> {
  claim every link: Link {
    result.has(link) == agreement.is_accepted_link(self, manuscript_id, link)
  }

  claim every binding: Binding {
    is_possible(binding, result) == agreement.allows(self, manuscript_id, binding)
  }

  var links = List<Link>()
  for row in @claims.all_with_key(it => it.manuscript, manuscript_id) {
    invariant every link: Link {
      links.has(link)
        == (not _rest.rows_left().has(link.id)
          and agreement.is_accepted_link(self, manuscript_id, link))
    }

    saved = row.value()
    if saved.standing is :accepted(_) { links.push(saved.link(row.key())) }
  }

  links
}

pub fn State.accepted(self, manuscript_id: Int) -> Accepted {
  claim every link: Link {
    result.links.has(link) == agreement.is_accepted_link(self, manuscript_id, link)
  }

  claim every binding: Binding {
    is_possible(binding, result.links) == agreement.allows(self, manuscript_id, binding)
  }

  Accepted(@accepted_links(manuscript_id), @book(manuscript_id))
}

// It's empty until the manuscript's first order is accepted.
pub fn State.book(self, manuscript_id: Int) -> Book { @books.get(manuscript_id) else Book {} }

pub fn State.listed_leaves(self, manuscript_id: Int) -> List<LeafId> {
  @leaves
    .all_with_key(it => it.manuscript, manuscript_id)
    .keys()
    .filter(id => @leaves.get(id)?.is_removed == false)
}

pub fn State.claims_about(self, leaf: LeafId) -> List<Claim> {
  claim every saved in result {
    saved.statement.earlier == leaf or saved.statement.later == leaf
  }

  claim every saved in result {
    any id: ClaimId { @claims.row(id) == saved }
  }

  claim every id: ClaimId {
    if @claims.row(id) is some(saved)
        and (saved.statement.earlier == leaf or saved.statement.later == leaf) {
      result.has(saved)
    }
  }

  @claims.all_with_key(it => it.leaf, leaf).values()
}
