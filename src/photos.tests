import calls
import test_tabs { css }
import server/scenarios { anonymous, kill, start }
import ./account { joined }
import ./fixtures { add_leaves, leaf_named, noted_png, propose, upload }
import ./main { play }
import ./workbench
import ./leaves

with scenarios

test "a photograph is kept without its notes, and only shown to those who are signed in" {
  play(() => {
    (ann, bo) = (joined("ann"), joined("bo"))
    _ = add_leaves(ann, "A")
    ann.send(Server.photos.add(1, :verso, upload()))
    kill()
    start([])
    id = ann.send(Server.workbench.get(1)).leaves[0].verso_photo else panic("it was just added")
    reply = bo.get("/photos/1/{id}")
    expect reply.status() == 200 and reply.contains("IDAT") and not reply.contains("home")
    expect anonymous().get("/photos/1/{id}").status() == 401

    expect bo.send(Server.photos.remove(1, id)) fails e and e.kind is :forbidden
    ann.send(Server.photos.remove(1, id))
    expect bo.get("/photos/1/{id}").status() == 404
  })
}

test "a photograph is refused if it isn't one, would replace one, or is of someone else's leaf" {
  play(() => {
    (ann, bo) = (joined("ann"), joined("bo"))
    _ = add_leaves(ann, "A")
    expect ann.send(Server.photos.add(1, :recto, upload("<svg/>"))) fails e
      and e.message == "Choose a JPEG or a PNG picture."
    adding = Server.photos.add(1, :recto, upload())
    expect bo.send(adding) fails e and e.kind is :forbidden
    ann.send(adding)
    expect ann.send(adding) fails e and e.message.starts_with("The recto already has a photograph.")
  })
}

test "a leaf's photographs go when it's removed" {
  play(() => {
    ann = joined("ann")
    _ = add_leaves(ann, "A")
    ann.send(Server.photos.add(1, :recto, upload()))
    id = ann.send(Server.workbench.get(1)).leaves[0].recto_photo else panic("it was just added")
    ann.send(Server.leaves.remove(1, calls.Seen.of(leaf_named("A"))))
    expect ann.get("/photos/1/{id}").status() == 404
  })
}

test "a claim shows the earlier leaf's verso facing the later leaf's recto" with test_tabs {
  play(() => {
    ann = joined("ann")
    _ = add_leaves(ann, "A B")
    tab = ann.open_tab("/leaves/1")
    tab.add_file("a.png", "image/png", noted_png())
    tab.drop_files(css("[aria-label='Drop the verso here']"), ["a.png"])
    for side in Side.all { ann.send(Server.photos.add(2, side, upload())) }

    tab.visit("/claims/{propose(ann, 1, 2)}")
    expect tab.attribute(css(".verso img"), "alt") == "The verso of A"
    expect tab.attribute(css(".opening figure:not(.verso) img"), "alt") == "The recto of B"
    tab.visit("/leaves/1")
    tab.click("Remove the verso's photograph")
    tab.click("Remove it")
    expect tab.is_visible("Add the verso")
  })
}
