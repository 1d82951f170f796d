import test_tabs { css }
import server/scenarios
import ./account { joined, signed_in }
import ./fixtures { statuses }
import ./main { play }

with scenarios

test "an editor can load the sample, once, and a scholar can't" with test_tabs {
  play(() => {
    (admin, ann) = (signed_in("admin"), joined("ann"))
    expect not ann.open_tab("/").is_visible("Load a sample")
    expect ann.send(Server.sample.load()) fails e and e.kind is :forbidden

    tab = admin.open_tab("/")
    tab.click("Load a sample")
    expect tab.texts(css("h1")) == ["The Wendlebury Psalter"]
    expect statuses(ann).count(status => status is :accepted) == 9
    expect admin.send(Server.sample.load()) fails e and e.message == "The sample is already here."
  })
}
