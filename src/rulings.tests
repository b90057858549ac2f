import tasks
import test_tabs { css }
import server/scenarios { wait }
import ./forms { record_by_form }
import ./main { play }
import ./merges
import ./repair_log
import ./workshop {
  add_cause, add_smoke, add_symptom, foreman, mechanic, merge_causes, record, seen_job, strike_job,
  tally,
}

with scenarios, test_tabs

test "a struck repair stops counting, until the foreman brings it back" {
  play(() => {
    (ann, fay) = (mechanic("ann"), foreman("fay"))
    smoke = add_smoke(ann)
    _ = (record(ann, smoke.hose, "1"), record(ann, smoke.hose, "2"))
    tab = fay.open_tab("/repairs/2")
    tab.click("Strike this repair")
    tab.type("Why didn't it hold?", "Back on Tuesday")
    tab.click("Strike it")
    expect tab.texts(css(".rulings p")) == ["fay struck it", "Back on Tuesday"]
    expect tally(ann, smoke.id) == "Blocked filter 0, Split hose 1, Worn turbo 0"
    expect ann.open_tab("/repairs?filter=status:struck").texts(css(".row-link")) == ["2"]
    expect ann.open_tab("/symptoms/{smoke.id}").texts(css(".latest .badge")) == ["Struck"]

    wait(1s)
    tab.click("Count it as Split hose")
    expect tab.is_visible("Counted")
    expect tally(ann, smoke.id) == "Split hose 2, Blocked filter 0, Worn turbo 0"
  })
}

test "a struck repair doesn't come back by being reported again, or taken back first" {
  play(() => {
    (ann, bo, fay) = (mechanic("ann"), mechanic("bo"), foreman("fay"))
    smoke = add_smoke(ann)
    _ = record(ann, smoke.hose, "1")
    strike_job(fay, "1")

    tab = bo.open_tab("/symptoms/{smoke.id}")
    record_by_form(tab, "Split hose", "01")
    expect tab.has_text(css("body"), "The foreman struck job 1, so it doesn't count.")
    expect record(ann, smoke.turbo, "1") is :disagrees

    file = ann.send(Server.repair_log.one("1"))
    expect file.reports.map(it => it.may_withdraw) == [false, false, true]
    expect ann.send(Server.repairs.withdraw("1", file.reports[0].id)) fails e
      and e.message == "The foreman has ruled on this report, so it stays."
    expect tally(ann, smoke.id) == "Blocked filter 0, Split hose 0, Worn turbo 0"

    office = fay.open_tab("/repairs/1")
    office.click("Keep it struck")
    office.type("Why didn't it hold?", "Still smoking")
    office.click("Strike it")
    expect office.is_visible("Struck") and not office.has_text(css("main"), "The reports disagree")
  })
}

test "the foreman settles a disagreement, and the job still counts once" {
  play(() => {
    (ann, bo, fay) = (mechanic("ann"), mechanic("bo"), foreman("fay"))
    (smoke, leak) = (add_smoke(ann), add_symptom(ann, "Leak"))
    _ = (record(ann, smoke.hose, "7"), record(bo, add_cause(bo, leak, "Seal", 5), "7"))
    tab = fay.open_tab("/repairs/7")
    expect tab.is_visible("Disputed")
    tab.click("Count it as Seal (Leak)")
    expect tab.is_visible("Counted") and tab.texts(css("dd")) == ["Leak", "Seal"]
    expect tally(ann, smoke.id) == "Blocked filter 0, Split hose 0, Worn turbo 0"
    expect tally(ann, leak) == "Seal 1"
    expect fay.send(Server.rulings.uphold(seen_job(fay, "7"), smoke.turbo)) fails e
      and e.message == "Nobody has reported that cause for this job."
  })
}

test "a ruling names the cause on its button, though a duplicate of it was reported first" {
  play(() => {
    fay = foreman("fay")
    smoke = add_smoke(fay)
    pipe = add_cause(fay, smoke.id, "Boost pipe", 20)
    _ = (record(fay, smoke.turbo, "7"), record(fay, pipe, "7"), record(fay, smoke.hose, "7"))
    merge_causes(fay, pipe, smoke.hose)
    tab = fay.open_tab("/repairs/7")
    tab.click("Count it as Split hose")
    expect tab.texts(css(".rulings p")) == ["fay counted it as: Split hose"]
    fay.send(Server.merges.separate(pipe))
    expect tally(fay, smoke.id) == "Blocked filter 0, Split hose 1, Boost pipe 0, Worn turbo 0"
  })
}

test "on a phone, the foreman can read the whole of each cause that she may choose" {
  play(() => {
    fay = foreman("fay")
    smoke = add_smoke(fay)
    pipe = add_cause(fay, smoke.id, "Split or loose hose between the turbo and the intercooler", 20)
    _ = (record(fay, smoke.turbo, "7"), record(fay, pipe, "7"))
    tab = fay.open_tab("/repairs/7")
    tab.resize(390, 800)
    expect not tab.overflows_horizontally(css("main"))
  })
}

test "a foreman can't rule without seeing a report or a ruling that has come since" {
  play(() => {
    (ann, fay) = (mechanic("ann"), foreman("fay"))
    smoke = add_smoke(ann)
    _ = record(ann, smoke.hose, "7")
    seen = seen_job(fay, "7")
    if each(true, false) {
      _ = record(ann, smoke.turbo, "7")
    } else {
      strike_job(foreman("gus"), "7")
    }

    expect fay.send(Server.rulings.strike(seen, "Back")) fails e and e.code == "changed_elsewhere"
    expect fay.send(Server.rulings.uphold(seen, smoke.hose)) fails e
      and e.code == "changed_elsewhere"
    expect fay.send(Server.rulings.mark_held(seen, "8")) fails e and e.code == "changed_elsewhere"
  })
}

test "a repair can't be said to have held if it's struck, or if the later job isn't in the book" {
  play(() => {
    fay = foreman("fay")
    smoke = add_smoke(fay)
    _ = (record(fay, smoke.hose, "7"), record(fay, smoke.turbo, "8"))
    expect fay.send(Server.rulings.mark_held(seen_job(fay, "7"), "9")) fails e
      and e.kind is :not_found
    strike_job(fay, "7")
    expect fay.send(Server.rulings.mark_held(seen_job(fay, "7"), "8")) fails e
      and e.message == "That repair has been struck."
  })
}

test "a strike needs a reason" {
  expect Reason.of(each("", "  ", "\u{a0}", "\u{3000}")) is none and Reason.of("Back") is not none
}

test "a report is taken back just as its job is struck, and only one of those happens" {
  play(() => {
    (ann, bo, fay) = (mechanic("ann"), mechanic("bo"), foreman("fay"))
    smoke = add_smoke(ann)
    _ = (record(ann, smoke.hose, "7"), record(bo, smoke.turbo, "7"))
    seen = seen_job(fay, "7")
    simulate(only: [], () => {
      statuses = tasks.map_index(2, i => if i == 0 {
        ann.post_call(Server.repairs.withdraw("7", seen.value.report_ids[0])).status()
      } else {
        fay.post_call(Server.rulings.strike(seen, "Back")).status()
      })

      (is_taken_back, is_struck) = (statuses[0] == 200, statuses[1] == 200)
      expect is_taken_back != is_struck
      expect fay.send(Server.repair_log.one("7")).reports.size == if is_struck { 2 } else { 1 }
      expect tally(ann, smoke.id)
        == "Blocked filter 0, Split hose 0, Worn turbo {if is_struck { 0 } else { 1 }}"
    })
  })
}

test "a mechanic can't strike a repair or rule on it" {
  play(() => {
    ann = mechanic("ann")
    smoke = add_smoke(ann)
    _ = (record(ann, smoke.hose, "7"), record(ann, smoke.turbo, "7"))
    tab = ann.open_tab("/repairs/7")
    expect not tab.is_visible("Strike this repair") and not tab.is_visible("Count it as Worn turbo")
    expect strike_job(ann, "7") fails e and e.kind is :forbidden
    expect ann.send(Server.rulings.uphold(seen_job(ann, "7"), smoke.turbo)) fails e
      and e.kind is :forbidden
    tab.visit("/people")
    expect tab.is_visible("You don't have permission to do that.")
  })
}
