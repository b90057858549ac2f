import random
import test_tabs { css }
import server/scenarios { becomes_true, kill, start, wait }
import ./forms { record_by_form }
import ./main { play }
import ./workshop { add_cause, add_smoke, add_symptom, mechanic, record }

with scenarios, test_tabs

test "a mechanic ticks her way down the list, and recording the repair clears it" {
  play(() => {
    ann = mechanic("ann")
    tab = ann.open_tab("/symptoms/{add_smoke(ann).id}")
    expect tab.texts(css(".progress")) == ["0 of 3 ruled out · 45 min of checks left"]
    expect tab.texts(css(".next h2")) == ["Blocked filter"]

    tab.click("Ruled out: Blocked filter")
    tab.click("Ruled out: Worn turbo")
    expect tab.texts(css(".progress")) == ["2 of 3 ruled out · 10 min of checks left"]
    expect tab.texts(css(".next h2")) == ["Split hose"]

    tab.click("Ruled out: Split hose")
    expect tab.has_text(css("main"), "You've ruled out everything in the book.")
    tab.click("Ruled out: Worn turbo")
    expect tab.texts(css(".next h2")) == ["Worn turbo"]

    record_by_form(tab, "Worn turbo", "J-1")
    expect tab.count(css(".ruled-out")) == 0
  })
}

test "ticks stay with their causes while a colleague's repairs reorder the list" {
  play(() => {
    (ann, bo) = (mechanic("ann"), mechanic("bo"))
    smoke = add_smoke(ann)
    tab = ann.open_tab("/symptoms/{smoke.id}")
    tab.click("Ruled out: Blocked filter")
    _ = (record(bo, smoke.hose, "1"), record(bo, smoke.hose, "2"))
    expect becomes_true(2s, () => tab.texts(css(".cause h2"))[0] == "Split hose")
    expect tab.texts(css(".ruled-out h2")) == ["Blocked filter"]
    expect bo.open_tab("/symptoms/{smoke.id}").count(css(".ruled-out")) == 0
  })
}

test "she carries on after a restart, and is warned if her ticks are from another day" {
  play(() => {
    ann = mechanic("ann")
    ann.send(Server.checklists.set_ruled_out(add_smoke(ann).filter, true))
    kill()
    start([])
    is_next_day = each(false, true)
    wait(if is_next_day { 12h + 5m } else { 12h - 5m })

    tab = ann.open_tab("/")
    expect tab.has_text(css(".carry-on"), "1 of 3 ruled out · Next: Split hose")
    tab.click(css(".carry-on"))
    expect tab.is_checked("Ruled out: Blocked filter")
    expect tab.has_text(css("main"), "If this is another truck") == is_next_day

    tab.click("Start afresh")
    tab.click("Clear ticks")
    expect not tab.is_checked("Ruled out: Blocked filter")
    expect ann.send(Server.checklists.in_progress()).is_empty()
  })
}

test "a tick shows at once, and goes back if it can't be saved" {
  play(() => {
    ann = mechanic("ann")
    tab = ann.open_tab("/symptoms/{add_smoke(ann).id}")
    tab.set_network(:offline)
    tab.click("Ruled out: Blocked filter")
    expect tab.texts(css(".next h2")) == ["Split hose"]
    wait(1m)
    expect tab.texts(css(".next h2")) == ["Blocked filter"]
    expect tab.has_text(css("body"), "The server can't be reached")
  })
}

test "she has a list going for each symptom, the latest first, and a repair clears only its own" {
  play(() => {
    ann = mechanic("ann")
    (smoke, seal) = (add_smoke(ann), add_cause(ann, add_symptom(ann, "Leak"), "Seal", 5))
    ann.send(Server.checklists.set_ruled_out(smoke.filter, true))
    wait(1m)
    ann.send(Server.checklists.set_ruled_out(seal, true))
    expect ann.open_tab("/").texts(css(".carry-on strong"))
      == ["Carry on: Leak", "Carry on: Black smoke"]

    _ = record(ann, seal, "1")
    expect ann.open_tab("/").texts(css(".carry-on strong")) == ["Carry on: Black smoke"]
  })
}

test "the age of her ticks is that of the latest" {
  play(() => {
    ann = mechanic("ann")
    smoke = add_smoke(ann)
    ann.send(Server.checklists.set_ruled_out(smoke.filter, true))
    wait(11h)
    ann.send(Server.checklists.set_ruled_out(smoke.hose, true))
    wait(2h)
    tab = ann.open_tab("/symptoms/{smoke.id}")
    expect tab.count(css(".ruled-out")) == 2
    expect not tab.has_text(css("main"), "If this is another truck")
  })
}

test "she's warned of yesterday's ticks on a screen that was left open" {
  play(() => {
    ann = mechanic("ann")
    tab = ann.open_tab("/symptoms/{add_smoke(ann).id}")
    tab.click("Ruled out: Blocked filter")
    wait(12h + 5m)
    expect tab.has_text(css("main"), "If this is another truck")
  })
}

test "taking off one of yesterday's ticks doesn't make the others new" {
  play(() => {
    ann = mechanic("ann")
    smoke = add_smoke(ann)
    for cause in [smoke.filter, smoke.hose] {
      ann.send(Server.checklists.set_ruled_out(cause, true))
    }

    wait(12h + 5m)
    tab = ann.open_tab("/symptoms/{smoke.id}")
    tab.click("Ruled out: Split hose")
    expect tab.has_text(css("main"), "If this is another truck")
  })
}

test "whatever she does, the list warns just when it has ticks and she has made none for 12 hours" {
  set_time_limit(5m)
  play(() => {
    ann = mechanic("ann")
    tab = ann.open_tab("/symptoms/{add_smoke(ann).id}")
    var dice = random.new(each(1, 2, 3)), ticked = [false; 3], hours_since_tick = 0
    for _ in 0..30 {
      match dice.below(8) {
        0..=3 => {
          at = dice.below(3)
          tab.click("Ruled out: {["Blocked filter", "Split hose", "Worn turbo"][at]}")
          ticked[at] = not ticked[at]
          if ticked[at] { hours_since_tick = 0 }
        }
        4 => tab.reload()
        else => {
          wait(7h)
          hours_since_tick += 7
        }
      }

      wait(1s)
      expect tab.has_text(css("main"), "If this is another truck")
        == (ticked.has(true) and hours_since_tick > 12)
    }
  })
}
