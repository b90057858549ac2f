import test_tabs { BrowserTab, css }
import server/scenarios { becomes_true }
import ./main { play }
import ./workshop { add_cause, add_smoke, add_symptom, mechanic, tally }

with scenarios

fn add_by_form(tab: BrowserTab, title: Str, minutes: Str) {
  tab.click("Add a cause")
  tab.type("Cause", title)
  tab.type("Minutes to check", minutes)
  tab.type("How to check", "Look at the {title}.")
  tab.click("Add to the list")
}

test "a mechanic lists causes, and the quickest is first" with test_tabs {
  play(() => {
    ann = mechanic("ann")
    tab = ann.open_tab("/symptoms/{add_symptom(ann, "No start")}")
    expect tab.has_text(css(".empty"), "Nobody has listed a cause yet.")
    add_by_form(tab, "starter", "40")
    add_by_form(tab, "battery", "4")
    expect tab.texts(css(".cause h2")) == ["battery", "starter"]
    expect tab.texts(css(".cause .written")) == ["Look at the battery.", "Look at the starter."]
    expect tab.texts(css(".minutes")) == ["4 min", "40 min"]

    tab.click("All symptoms")
    tab.type("Search the book", "starter")
    expect tab.has_text(css(".first-check"), "battery") and tab.is_visible("2 causes")
  })
}

test "a check takes at least a minute, and a cause is only listed once" with test_tabs {
  play(() => {
    ann = mechanic("ann")
    tab = ann.open_tab("/symptoms/{add_smoke(ann).id}")
    add_by_form(tab, "split HOSE", each("0", "-5", "1441"))
    expect tab.is_visible("Enter whole minutes, from 1 to 1,440.")
    tab.type("Minutes to check", "3")
    tab.click("Add to the list")
    expect tab.is_visible("That cause is already on this list.")
  })
}

test "a change of minutes reorders the list on a colleague's screen" with test_tabs {
  play(() => {
    ann = mechanic("ann")
    smoke = add_smoke(ann)
    (anns, bos) =
      (ann.open_tab("/symptoms/{smoke.id}"), mechanic("bo").open_tab("/symptoms/{smoke.id}"))
    bos.click("More for Worn turbo")
    bos.click("Edit")
    bos.type("Minutes to check", "7")
    bos.click("Save")
    expect becomes_true(2s, () => {
      anns.texts(css(".cause h2")) == ["Blocked filter", "Worn turbo", "Split hose"]
    })

    expect ann.send(Server.causes.list(smoke.id)).map(it => copy it.editor) == ["ann", "bo", "ann"]
  })
}

test "an edit from a screen that's out of date doesn't undo a colleague's" {
  play(() => {
    (ann, bo) = (mechanic("ann"), mechanic("bo"))
    smoke = add_smoke(ann)
    was = CauseDetails { title: "Worn turbo", minutes: 30 }
    _ = ann.send(Server.causes.update(smoke.turbo, Edit.of(was, CauseDetails {
      ..was,
      minutes: 20,
    })))

    late = Edit.of(was, CauseDetails { ..was, minutes: 45 })
    expect bo.send(Server.causes.update(smoke.turbo, late)) fails e
      and e.code == "changed_elsewhere"
  })
}

test "a symptom is edited on its own screen, and one that doesn't exist is refused" with test_tabs {
  play(() => {
    ann = mechanic("ann")
    tab = ann.open_tab("/symptoms/{add_smoke(ann).id}")
    tab.click("Edit this symptom")
    tab.type("Notes", "Worse uphill")
    tab.click("Save")
    expect tab.texts(css(".heading .written")) == ["Worse uphill"]
    tab.visit("/symptoms/nothing")
    expect tab.is_visible("That symptom isn't in the book.")
    expect add_cause(ann, "nothing", "Fuse", 1) fails e and e.kind is :not_found
  })
}

// The proof says that the lower id is first. This shows that it's the older cause that has it.
test "the older of two equal causes is first, whatever their names, and after a restart" {
  play(() => {
    ann = mechanic("ann")
    symptom = add_symptom(ann, "Leak")
    _ = (add_cause(ann, symptom, "Seal", 5), add_cause(ann, symptom, "Bolt", 5))
    scenarios.kill()
    scenarios.start([])
    _ = (add_cause(ann, symptom, "Washer", 5), add_cause(ann, symptom, "Gasket", 5))
    expect tally(ann, symptom) == "Seal 0, Bolt 0, Washer 0, Gasket 0"
  })
}
