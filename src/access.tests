import calls { Edit, Seen }
import server/access_test { Customer }
import server/scenarios { TestClient, anonymous }
import server/two_worlds
import ../share/terms { Side }
import ./account { joined, signed_in }
import ./fixtures { add_leaves, add_manuscript, leaf_named, propose, stating, upload }
import ./main { play }
import ./people { invited }
import ./records { ManuscriptDetails }
import ./manuscripts
import ./leaves
import ./claims
import ./rulings
import ./remarks
import ./workbench
import ./photos

// This fails if a user can see or change what's another's, or use what's only for staff. It finds
// each export by itself. Whatever the app is meant to share is listed here.
test "each route keeps users apart" with scenarios {
  set_time_limit(5m)
  access_test.run(play, set_up_users, [
    :shared("/_calls/account/join"),
    :shared("/_calls/reset/*"),
    :shared(
      "/_calls/manuscripts/list /_calls/workbench/get /_calls/review/* /_calls/history/* /photos/* /downloads/*"
    ),
    :shared("/_calls/leaves/add /_calls/leaves/get /_calls/leaves/collections"),
    :shared("/_calls/claims/propose /_calls/claims/get /_calls/remarks/list /_calls/remarks/add"),
  ])
}

// The test above lets a `:shared` route send anything. This one plays a scene twice, changing only
// a secret, and fails if any route then sends an outsider something different.
test "only editors can tell what a scholar's email address is" with scenarios {
  set_time_limit(5m)
  two_worlds.run(play, worlds => {
    (admin, (bo, _)) = (signed_in("admin"), invited("bo"))
    _ = worlds.secretly_either(
      owner: admin,
      outsiders: [bo, anonymous()],
      () => admin.post_call(Server.people.invite("Ann", "ann@example.com", :scholar)),
      () => admin.post_call(Server.people.invite("Ann", "amy@example.com", :scholar)),
    )

    _ = add_leaves(bo, "A B")
    _ = propose(bo, 1, 2)
    bo.send(Server.photos.add(1, :recto, upload()))
  })
}

// List what a lower role may use after `except`, so that a route that's added later is refused too.
const only_for_admins = """
  /_calls/people/* except /_calls/people/list /_calls/people/invite /_calls/people/withdraw
  /_calls/people/set_disabled
  """

// This is called for each of two users, on one server. If the test can't make an export work, it
// prints a line to add here, and a release waits for that.
fn set_up_users(name: Str) -> Customer {
  (user, signed_out, admin) = (joined(name), joined("old-{name}"), signed_in("admin"))
  expect signed_out.post("/_calls/sign_out", "").status() == 204
  ((clerk, _), (leaver, leaver_id)) =
    (invited("clerk-{name}", :editor), invited("left-{name}", :editor))
  add_work(user, clerk, name)
  Customer {
    people: [user],
    staff: [copy admin, copy clerk],  // They may see every user's data.
    staff_only: ["/_calls/people/* /_calls/rulings/* /_calls/sample/*"],
    refused: [(signed_out, "/_calls/account/me"), (clerk, only_for_admins)],
    leavers: [(leaver, admin.new_call(Server.people.set_disabled(leaver_id, true)))],
  }
}

// Makes each call that the test couldn't find by itself.
fn add_work(scholar: TestClient, editor: TestClient, name: Str) {
  details = ManuscriptDetails { title: name }
  book = add_manuscript(scholar, name)
  _ = scholar.send(Server.manuscripts.update(book, Edit.of(details, details)))
  scholar.send(Server.manuscripts.delete(add_manuscript(scholar, name), Seen.of(details)))

  leaves = ["a", "b", "c"].map(letter => leaf_named("{name} {letter}"))
  ids = leaves.map(leaf => scholar.send(Server.leaves.add(book, leaf)))
  _ = scholar.send(Server.leaves.update(ids[0], Edit.of(leaves[0], leaves[0])))
  scholar.send(Server.leaves.remove(ids[2], Seen.of(leaves[2])))
  for side in Side.all { scholar.send(Server.photos.add(ids[0], side, upload())) }
  photo = scholar.send(Server.workbench.get(book)).leaves[0].recto_photo else ""
  expect scholar.get("/photos/{ids[0]}/{photo}").status() == 200

  proposing = Server.claims.propose(book, stating(ids[0], ids[1]))
  scholar.send(Server.claims.withdraw(scholar.send(proposing)))
  editor.send(Server.rulings.reject(scholar.send(proposing), "No."))
  older = [scholar.send(proposing), scholar.send(proposing)]
  for id in older { editor.send(Server.rulings.accept(id, [], "")) }
  accepted = scholar.send(Server.claims.propose(book, stating(ids[1], ids[0])))
  editor.send(Server.rulings.accept(accepted, older, "The other way round."))
  editor.send(Server.rulings.retire(accepted, "No."))

  for _ in 0..2 { scholar.send(Server.remarks.add(accepted, name)) }
  scholar.send(Server.remarks.remove(accepted, scholar.send(Server.remarks.list(accepted))[0].id))
}
