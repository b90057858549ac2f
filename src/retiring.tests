import test_tabs { css }
import server/scenarios { wait }
import ./checklists
import ./main { play }
import ./merges
import ./symptoms
import ./workshop { add_cause, add_smoke, add_symptom, foreman, mechanic, record, seen_pair, tally }

with scenarios, test_tabs

test "a retired cause leaves its list, and comes back with its repairs" {
  play(() => {
    (ann, fay) = (mechanic("ann"), foreman("fay"))
    smoke = add_smoke(ann)
    _ = record(ann, smoke.turbo, "1")
    ann.send(Server.checklists.set_ruled_out(smoke.turbo, true))
    tab = fay.open_tab("/symptoms/{smoke.id}")
    tab.click("More for Worn turbo")
    tab.click("Retire")
    tab.click("Retire it")
    expect tab.texts(css(".cause h2")) == ["Blocked filter", "Split hose"]
    expect ann.send(Server.checklists.in_progress()).is_empty()

    refusal = "“Worn turbo” has been retired. A foreman can bring it back."
    expect record(ann, smoke.turbo, "2") fails e and e.message == refusal
    expect add_cause(ann, smoke.id, "Worn turbo", 5) fails e and e.message.contains("retired")

    wait(1s)
    tab.click("Retired causes (1)")
    tab.click("Bring back Worn turbo")
    expect tally(ann, smoke.id) == "Blocked filter 0, Split hose 0, Worn turbo 1"
  })
}

test "a retired symptom leaves the book, and takes nothing new until it's back" {
  play(() => {
    (ann, fay) = (mechanic("ann"), foreman("fay"))
    smoke = add_smoke(ann)
    tab = fay.open_tab("/symptoms/{smoke.id}")
    tab.click("Retire this symptom")
    tab.click("Retire it")
    expect tab.has_text(css(".empty"), "This symptom has been retired.")
    expect ann.send(Server.symptoms.list()).is_empty()
    expect record(ann, smoke.hose, "1") fails e and e.message.contains("has been retired")
    expect add_cause(ann, smoke.id, "EGR", 5) fails e and e.message.contains("has been retired")
    expect add_symptom(ann, "Black smoke") fails e and e.message.contains("has been retired")

    tab.visit("/")
    tab.click("Retired symptoms (1)")
    tab.click("Bring back Black smoke")
    expect tab.texts(css(".symptoms h2")) == ["Black smoke"]
  })
}

test "repairs can't be merged out of sight, into a cause that has just been retired" {
  play(() => {
    fay = foreman("fay")
    smoke = add_smoke(fay)
    seen = seen_pair(fay, smoke.hose, smoke.turbo)
    fay.send(Server.retiring.set_cause(smoke.turbo, true))
    expect fay.send(Server.merges.merge(seen)) fails e and e.message.contains("has been retired")
  })
}

test "a mechanic can't retire anything, or bring it back" {
  play(() => {
    ann = mechanic("ann")
    smoke = add_smoke(ann)
    foreman("fay").send(Server.retiring.set_cause(smoke.turbo, true))
    tab = ann.open_tab("/symptoms/{smoke.id}")
    tab.click("Retired causes (1)")
    tab.click("More for Split hose")
    expect not tab.is_visible(each("Retire", "Retire this symptom", "Bring back Worn turbo"))
    expect ann.send(Server.retiring.set_cause(smoke.turbo, false)) fails e and e.kind is :forbidden
    expect ann.send(Server.retiring.set_symptom(smoke.id, true)) fails e and e.kind is :forbidden
  })
}
