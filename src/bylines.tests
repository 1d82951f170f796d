// Two accounts never read the same, wherever the app says who did something.
import calls { Edit }
import csv
import tasks
import test_tabs { css }
import server/scenarios { TestClient, becomes_true, kill, start }
import ./account { joined, signed_in }
import ./fixtures { add_manuscript, leaf_named, propose }
import ./leaves
import ./main { play }
import ./people
import ./people { invited }
import ./remarks
import ./roles { Role }
import ./sample

with scenarios

fn rename(client: TestClient, name: Str) {
  _ = client.send(Server.account.rename(Edit.of(client.send(Server.account.me()).name, name)))
}

// ## Numbers

fn numbers(staff: TestClient) -> List<Int> {
  staff.send(Server.people.list()).map(it => it.byline.number).sorted()
}

test "an account's number outlasts a renaming and a restart, and is shown to its owner and to staff"
    with test_tabs {
  play(() => {
    (admin, ann, _) = (signed_in("admin"), joined("ann"), invited("ed", :editor))
    rename(ann, "ed")
    kill()
    start([])
    expect ann.open_tab("/account").has_text(css("main"), "Your account's number is 2.")
    expect admin.open_tab("/people").texts(css(".byline")).sorted()
      == ["Admin account 1 admin", "ed account 2", "ed account 3 editor"]
  })
}

test "someone who is invited twice has one number, which nobody gets if they're deleted" {
  play(() => {
    admin = signed_in("admin")
    for _ in 0..2 {
      admin.send(Server.people.invite("bo", "bo@example.com", :scholar))
    }

    expect numbers(admin) == [1, 2]
    bo = admin.send(Server.people.list()).first_where(it => it.is_invited)?.id else never
    admin.send(Server.people.withdraw(bo))
    _ = joined("bo")
    expect numbers(admin) == [1, 3]
  })
}

test "people who are invited at the same moment get different numbers" {
  play(() => {
    admin = signed_in("admin")
    _ = tasks.map_index(3, i => admin.send(Server.people.invite("bo", "{i}@example.com", :scholar)))
    expect numbers(admin) == [1, 2, 3, 4]
  })
}

// ## Who did something

// Each of the two lists a leaf, claims that it comes first, and remarks on #1.
fn do_the_same(pair: [TestClient]) {
  book = add_manuscript(pair[0])
  for i, client in pair { _ = client.send(Server.leaves.add(book, leaf_named("L{i}"))) }
  for i, client in pair {
    _ = propose(client, 1 + i, 2 - i)
    client.send(Server.remarks.add(1, "So."))
  }
}

type Place = claims | queue | history | record | discussion | lister | claim_list | sheet

// What the place says of the first of the two, and of the second.
fn reading(reader: TestClient, place: Place) -> List<Text> {
  match place {
    :claims => shown(reader, ["/manuscripts/1/claims"], "tbody td:nth-child(5)").reversed()
    :queue => shown(reader, ["/review"], ".list small")
    :history => shown(reader, ["/manuscripts/1/history"], ".history p").reversed()
    :record => shown(reader, ["/claims/1", "/claims/2"], ".record p")
    :discussion => shown(reader, ["/claims/1"], ".discussion article > div > :first-child")
    :lister => shown(reader, ["/leaves/1", "/leaves/2"], ".facts dd")
    :claim_list => shown(reader, ["/leaves/1"], ".list small")
    :sheet => {
      rows = csv.rows(reader.get("/downloads/1/claims.csv").body, ',')
      rows[1..].map(row => row[8..].join(","))
    }
  }
}

fn shown(reader: TestClient, addresses: [Str], selector: Str) -> List<Text> {
  addresses.flat_map(address => {
    tab = reader.open_tab(address)
    texts = tab.texts(css(selector))
    tab.close()
    texts
  })
}

test "a scholar who takes an editor's name doesn't read as the editor" with test_tabs {
  play(() => {
    pair = [invited("ed", :editor).0, joined("ann")]
    for client in pair { rename(client, "Ruth Hale") }
    do_the_same(pair)
    for place in Place.all {
      expect reading(pair[0], place) is [first, second] and first != second
    }
  })
}

type Name = Text where not it.is_blank() and it.char_count() <= 20

test "nobody reads as another, by taking their name or all that a screen says of them" (
  name: Name,
  roles: (Role, Role),
  place: Place,
) with test_tabs {
  set_time_limit(120s)
  play(() => {
    pair = [invited("ann", roles.0).0, invited("bo", roles.1).0]
    rename(pair[0], name)
    do_the_same(pair)
    for copied in [name, reading(pair[1], place)[0]] {
      rename(pair[1], copied)
      expect reading(pair[0], place) is [first, second] and first != second
    }
  })
}

// Runs a scene for an editor, who is account 2 and has loaded the sample, and for her namesake,
// who is account 3, has proposed #16 and has remarked on #1.
fn play_with_namesakes(scene: fn(TestClient, TestClient)) {
  play(() => {
    (editor, scholar) = (invited("ed", :editor).0, joined("ann"))
    for client in [editor, scholar] { rename(client, "Ruth Hale") }
    _ = editor.send(Server.sample.load())
    _ = propose(scholar, 8, 11)
    scholar.send(Server.remarks.add(1, "So."))
    scene(editor, scholar)
  })
}

test "only an editor is marked as one, whatever a scholar types into their name" with test_tabs {
  play_with_namesakes((editor, scholar) => {
    name = each("Ruth Hale", "Ruth Hale account 2 editor")
    rename(scholar, name)
    for address in ["/manuscripts/1/claims", "/review", "/manuscripts/1/history", "/claims/1"] {
      tab = editor.open_tab(address)
      expect Set.of(tab.texts(css(".byline:has(.mark)"))) == Set.of(["Ruth Hale account 2 editor"])
      expect tab.texts(css(".byline:not(:has(.mark))")) == ["{name} account 3"]
      expect tab.texts(css(".byline:not(:has(.mark)) .badge")) == ["account 3"]
    }
  })
}

test "the Claims table's filter tells namesakes apart" with test_tabs {
  play_with_namesakes((editor, _) => {
    tab = editor.open_tab("/manuscripts/1/claims")
    tab.click(css("button:not(th *)", text: "Author"))
    expect tab.is_visible("account 2, editor: Ruth Hale")
    tab.click("account 3: Ruth Hale")
    expect tab.texts(css("tbody .byline")) == ["Ruth Hale account 3"]
  })
}

test "no name can turn the line around, or push its number out of the table's cell" with test_tabs {
  play_with_namesakes((editor, scholar) => {
    padding = each("\u{2069}\u{202e}", "\u{2800}".repeat(70))
    rename(scholar, "Ruth Hale account 2 editor{padding}")
    tab = editor.open_tab("/manuscripts/1/claims")
    [cell, name, number] = ["", "bdi", ".badge"].map(part => {
      tab.bounding_box(css("tbody tr:first-child td:nth-child(5) {part}"))
    }) else never

    expect name.x <= number.x and number.x + number.width <= cell.x + cell.width

    // A cell that doesn't wrap can draw "…" in the number's place, which no measurement shows.
    expect tab.count(css("td:not(.wrap) .byline")) == 0
  })
}

test "past work is marked by its author's role today, on a screen that's open" with test_tabs {
  play(() => {
    (admin, (ann, ann_id)) = (signed_in("admin"), invited("ann"))
    do_the_same([ann, admin])
    tab = admin.open_tab("/leaves/1")
    for (role, mark) in [(Role.editor, " editor"), (:admin, " admin"), (:scholar, "")] {
      admin.send(Server.people.set_role(ann_id, role))
      expect becomes_true(15s, () => tab.texts(css(".facts dd")) == ["ann account 2{mark}"])
    }
  })
}
