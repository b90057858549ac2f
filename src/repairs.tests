import tasks
import test_tabs { css }
import server/scenarios { wait }
import ./forms { record_by_form }
import ./main { play }
import ./workshop { add_cause, add_smoke, add_symptom, mechanic, record, tally }

with scenarios

test "the list reorders as repairs are recorded, and a tie goes to the quicker check"
    with test_tabs {
  play(() => {
    ann = mechanic("ann")
    smoke = add_smoke(ann)
    tab = ann.open_tab("/symptoms/{smoke.id}")
    record_by_form(tab, "Split hose", "J-1")
    expect tab.is_visible("Job J-1 now counts for “Split hose”.")
    expect tab.texts(css(".cause h2")) == ["Blocked filter", "Split hose", "Worn turbo"]

    record_by_form(tab, "Split hose", "J-2")
    record_by_form(tab, "Worn turbo", "J-3")
    expect tab.texts(css(".cause h2")) == ["Split hose", "Blocked filter", "Worn turbo"]
    expect tab.texts(css(".place")) == ["1", "2", "3"]
    expect tab.texts(css(".repairs")) == ["2 of 3 repairs", "No repairs yet", "1 of 3 repairs"]
    expect tab.texts(css(".score")) == ["Score 0.30", "Score 0.20", "Score 0.07"]
    for index, width in ["100%", "67%", "22%"] {
      style = tab.attribute(css(".cause:nth-child({index + 1}) .bar > span"), "style")
      expect (style else "").contains(width)
    }

    expect tab.texts(css(".latest small")).map(it => Text(it.cut(' ').0)) == ["J-3", "J-2", "J-1"]
    tab.click("All symptoms")
    expect tab.has_text(css(".first-check"), "Split hose") and tab.is_visible("3 repairs")
  })
}

test "a job that a colleague has reported counts once, and the second mechanic is told"
    with test_tabs {
  play(() => {
    ann = mechanic("ann")
    smoke = add_smoke(ann)
    expect record(ann, smoke.hose, "J-4471") is :counted

    tab = mechanic("bo").open_tab("/symptoms/{smoke.id}")
    tab.click("This was it: Split hose")
    tab.type("Job number", "j 04471")
    wait(1s)
    expect tab.has_text(
      css("dialog"),
      "Job J-4471 is already in the book as “Split hose”, from ann.",
    )
    tab.click("Record repair")
    expect tab.is_visible("Job J-4471 was already in the book, so it still counts once.")
    expect tab.has_text(css(".latest"), "J-4471 · ann, bo")
    expect tally(ann, smoke.id) == "Blocked filter 0, Split hose 1, Worn turbo 0"
  })
}

test "the first report stands if another names a different cause, even of another symptom" {
  play(() => {
    (ann, bo) = (mechanic("ann"), mechanic("bo"))
    (smoke, leak) = (add_smoke(ann), add_symptom(ann, "Leak"))
    expect record(ann, smoke.hose, "7") is :counted
    expect record(bo, smoke.turbo, "7") is :disagrees
    expect record(bo, add_cause(bo, leak, "Seal", 5), "7") is :disagrees
    expect tally(ann, smoke.id) == "Blocked filter 0, Split hose 1, Worn turbo 0"
    expect tally(ann, leak) == "Seal 0"
  })
}

test "a repair needs a job number and a cause that exists" with test_tabs {
  play(() => {
    ann = mechanic("ann")
    tab = ann.open_tab("/symptoms/{add_smoke(ann).id}")
    record_by_form(tab, "Split hose", "none")
    expect tab.is_visible("Enter the number on the job card, such as J-4471.")
    expect record(ann, "nothing", "1") fails e and e.kind is :not_found
  })
}

test "four mechanics report one job at the same moment, and it counts once" {
  play(() => {
    crew = ["ann", "bo", "cy", "di"].map(name => mechanic(name))
    smoke = add_smoke(crew[0])
    simulate(only: [], () => {
      outcomes = tasks.map_index(crew.size, i => record(crew[i], smoke.hose, "J-1"))
      expect outcomes.count(it => it is :counted) == 1 and outcomes.count(it => it is :agrees) == 3
      expect tally(crew[0], smoke.id) == "Blocked filter 0, Split hose 1, Worn turbo 0"
    })
  })
}

test "a repair is recorded once, whatever the network does" with test_tabs {
  play(() => {
    ann = mechanic("ann")
    smoke = add_smoke(ann)
    tab = ann.open_tab("/symptoms/{smoke.id}")
    tab.click("This was it: Split hose")
    tab.type("Job number", "J-1")
    wait(1s)
    tab.set_network(each(:lost_request(1), :lost_reply(1), :repeat(5s)))
    tab.click("Record repair")
    expect scenarios.becomes_true(45s, () => tab.is_visible("Job J-1 now counts for “Split hose”."))
    wait(45s)
    expect tally(ann, smoke.id) == "Blocked filter 0, Split hose 1, Worn turbo 0"
  })
}

test "a repair counts once, even if the server crashes or its disk fails" {
  play(() => {
    ann = mechanic("ann")
    smoke = add_smoke(ann)
    _ = simulate(() => ann.post_call(Server.repairs.record(smoke.hose, "J-1", "", "")))
    _ = record(ann, smoke.hose, "J-1")
    expect tally(ann, smoke.id) == "Blocked filter 0, Split hose 1, Worn turbo 0"
  })
}

test "a symptom's latest repairs are its own five newest" {
  play(() => {
    ann = mechanic("ann")
    (smoke, leak) = (add_smoke(ann), add_symptom(ann, "Leak"))
    for job in 1..=6 {
      _ = record(ann, smoke.hose, JobNumber.of("{job}") else never)
      wait(1s)
    }

    _ = record(ann, add_cause(ann, leak, "Seal", 5), "7")
    expect ann.send(Server.repairs.latest(smoke.id)).map(it => copy it.job)
      == ["6", "5", "4", "3", "2"]
  })
}

test "a second report supplies the truck if the first left it out" {
  play(() => {
    (ann, bo) = (mechanic("ann"), mechanic("bo"))
    smoke = add_smoke(ann)
    _ = (record(ann, smoke.hose, "1"), record(bo, smoke.hose, "1", "Unit 7"))
    expect ann.send(Server.repairs.look_up("1"))?.truck == "Unit 7"
  })
}
