// What's typed in a dialog is only lost if its writer says so.
import test_tabs { css }
import server/scenarios
import ./fixtures { established }
import ./main { play }

with scenarios

table Form    | address: Str            | button: Str            | field: Str {
  new_book    | "/"                     | "Add a manuscript"     | "Description"
  edited_book | "/manuscripts/1"        | "Edit this manuscript" | "Description"
  new_leaf    | "/manuscripts/1/leaves" | "List a leaf"          | "Notes"
  edited_leaf | "/leaves/1"             | "Edit"                 | "Notes"
  retirement  | "/claims/1"             | "Retire"               | "Reason"
}

fn play_in_each_dialog(scene: fn(test_tabs.BrowserTab, Form)) {
  play(() => {
    ed = established("A B", [(1, 2, 1)])
    for form in Form.all {
      tab = ed.open_tab(form.address)
      tab.click(form.button)
      scene(tab, form)
    }
  })
}

test "a dialog asks before Escape discards what's been typed" with test_tabs {
  play_in_each_dialog((tab, form) => {
    tab.type(form.field, "An hour's work.")
    tab.press("escape")
    tab.click("Keep writing")
    expect tab.value(form.field) == "An hour's work."
    tab.press("escape")
    tab.click("Discard it")
    expect tab.count(css("dialog")) == 0
  })
}

test "a dialog that nothing's been typed in just closes" with test_tabs {
  play_in_each_dialog((tab, _) => {
    tab.press("escape")
    expect tab.count(css("dialog")) == 0
  })
}
