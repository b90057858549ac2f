import tasks
import test_tabs { css }
import server/scenarios { TestClient, becomes_true, wait }
import ../share/jobs { JobNumber }
import ./causes
import ./checklists
import ./main { play }
import ./repair_log
import ./repairs
import ./state { Title }
import ./symptoms
import ./workshop {
  add_cause, add_smoke, add_symptom, foreman, mechanic, merge_causes, record, seen_pair, strike_job,
  tally,
}

with scenarios

test "a foreman merges a duplicate, as the preview said, and separates it again" with test_tabs {
  play(() => {
    (ann, fay) = (mechanic("ann"), foreman("fay"))
    smoke = add_smoke(ann)
    pipe = add_cause(ann, smoke.id, "Boost pipe", 20)
    _ = (
      record(ann, smoke.hose, "1"),
      record(ann, pipe, "2"),
      record(ann, pipe, "3"),
      record(ann, pipe, "4"),
    )
    strike_job(fay, "4")

    tab = fay.open_tab("/symptoms/{smoke.id}")
    tab.click("More for Boost pipe")
    tab.click("Merge into another cause")
    tab.click(test_tabs.role(:radio, "Worn turbo"))
    expect tab.has_text(css(".preview"), "0 + 2 = 2 repairs. That makes it number 3")
    tab.click(test_tabs.role(:radio, "Split hose"))
    expect tab.has_text(
      css(".preview"),
      "10 min check, and will have 1 + 2 = 3 repairs. That makes it number 1",
    )
    tab.click("Merge")
    expect tab.texts(css(".cause h2")) == ["Split hose", "Blocked filter", "Worn turbo"]
    expect tally(ann, smoke.id) == "Split hose 3, Blocked filter 0, Worn turbo 0"

    _ = record(ann, smoke.hose, "5")
    wait(2s)
    tab.click("Also listed as “Boost pipe”")
    tab.click("Separate Boost pipe")
    expect tally(ann, smoke.id) == "Split hose 2, Blocked filter 0, Boost pipe 2, Worn turbo 0"
  })
}

// Adds a cause that takes 10 minutes to check, and records this many new jobs for it.
fn cause_with_repairs(user: TestClient, symptom_id: Str, title: Title, repairs: Int) -> Text {
  (id, known) =
    (add_cause(user, symptom_id, title, 10), user.send(Server.symptoms.one(symptom_id)).repairs)
  for job in known..known + repairs {
    expect record(user, id, JobNumber.of("{job}") else never) is :counted
  }

  id
}

// Gives a list with what's shown under each cause, as in "B 3 [A], C 4 []".
fn outline(user: TestClient, symptom_id: Str) -> Text {
  user.send(Server.causes.list(symptom_id))
    .map(cause => {
      "{cause.details.title} {cause.repairs} [{cause.duplicates.map(it => copy it.details.title).join(" ")}]"
    })
    .join(", ")
}

data Mistake { symptom: Text, twin: Text, hose: Text }

// The twin is rightly merged into the hose, and then the hose into the filter by mistake.
fn merge_by_mistake(fay: TestClient) -> Mistake {
  symptom = add_symptom(fay, "Black smoke")
  twin = cause_with_repairs(fay, symptom, "Hose split", 5)
  hose = cause_with_repairs(fay, symptom, "Split boost hose", 1)
  filter = cause_with_repairs(fay, symptom, "Blocked fuel filter", 2)
  merge_causes(fay, twin, hose)
  merge_causes(fay, hose, filter)
  Mistake { symptom, twin, hose }
}

test "a separated cause brings back the duplicate that came with it" with test_tabs {
  play(() => {
    fay = foreman("fay")
    mistake = merge_by_mistake(fay)
    tab = fay.open_tab("/symptoms/{mistake.symptom}")
    tab.click("Also listed as “Split boost hose”")
    tab.click("Separate Split boost hose")
    expect outline(fay, mistake.symptom)
      == "Split boost hose 6 [Hose split], Blocked fuel filter 2 []"
    expect tab.texts(css(".repairs")) == ["6 of 8 repairs", "2 of 8 repairs"]
    expect tab.texts(css(".cause:first-child summary")) == ["Also listed as “Hose split”"]
    expect tab.count(css(".duplicate")) == 1
  })
}

test "a cause that came with another can be separated first, with its late reports" {
  play(() => {
    fay = foreman("fay")
    Mistake { symptom, twin, hose } = merge_by_mistake(fay)
    expect record(fay, twin, "100") is :counted
    expect tally(fay, symptom) == "Blocked fuel filter 9"
    fay.send(Server.merges.separate(twin))
    expect outline(fay, symptom) == "Hose split 6 [], Blocked fuel filter 3 [Split boost hose]"
    fay.send(Server.merges.separate(hose))
    expect outline(fay, symptom)
      == "Hose split 6 [], Blocked fuel filter 2 [], Split boost hose 1 []"
  })
}

test "a cause takes along just what came with it, from any depth and after a restart" {
  play(() => {
    fay = foreman("fay")
    symptom = add_symptom(fay, "Black smoke")
    sizes: List<(Title, Int)> = [("A", 1), ("B", 2), ("C", 4), ("D", 8), ("E", 16)]
    [a, b, c, d, e] =
      sizes.map(((title, repairs)) => cause_with_repairs(fay, symptom, title, repairs)) else never
    for (duplicate, kept) in [(a, b), (b, c), (c, d), (e, d)] { merge_causes(fay, duplicate, kept) }
    scenarios.kill()
    scenarios.start([])

    if each(true, false) {
      fay.send(Server.merges.separate(b))
      expect outline(fay, symptom) == "D 28 [C E], B 3 [A]"
      fay.send(Server.merges.separate(c))
    } else {
      fay.send(Server.merges.separate(c))
      expect outline(fay, symptom) == "D 24 [E], C 7 [A B]"
      fay.send(Server.merges.separate(b))
    }

    expect outline(fay, symptom) == "D 24 [E], C 4 [], B 3 [A]"
  })
}

test "a job that was reported under both causes counts once after the merge, and is settled" {
  play(() => {
    (ann, bo, fay) = (mechanic("ann"), mechanic("bo"), foreman("fay"))
    smoke = add_smoke(ann)
    _ = (record(ann, smoke.hose, "1"), record(bo, smoke.turbo, "1"))
    merge_causes(fay, smoke.hose, smoke.turbo)
    expect tally(ann, smoke.id) == "Blocked filter 0, Worn turbo 1"
    file = fay.send(Server.repair_log.one("1"))
    expect file.summary.status is :counted and file.choices.size == 1
  })
}

test "a report that's being typed when its cause is merged, twice, counts for the one that's kept"
    with test_tabs {
  play(() => {
    (ann, fay) = (mechanic("ann"), foreman("fay"))
    smoke = add_smoke(ann)
    tab = ann.open_tab("/symptoms/{smoke.id}")
    tab.click("This was it: Worn turbo")
    tab.type("Job number", "1")
    merge_causes(fay, smoke.turbo, smoke.hose)
    merge_causes(fay, smoke.hose, smoke.filter)
    wait(2s)
    tab.click("Record repair")
    expect tab.is_visible("Job 1 now counts for “Blocked filter”.")
    expect tally(ann, smoke.id) == "Blocked filter 1"
  })
}

test "a tick follows its cause through a merge, and can be taken off there" with test_tabs {
  play(() => {
    (ann, fay) = (mechanic("ann"), foreman("fay"))
    smoke = add_smoke(ann)
    tab = ann.open_tab("/symptoms/{smoke.id}")
    tab.click("Ruled out: Worn turbo")
    merge_causes(fay, smoke.turbo, smoke.hose)
    expect becomes_true(2s, () => tab.texts(css(".ruled-out h2")) == ["Split hose"])
    wait(1s)
    tab.click("Ruled out: Split hose")
    expect ann.send(Server.checklists.in_progress()).is_empty()
  })
}

test "a merge that makes no sense, or is out of date, is refused with the reason" {
  play(() => {
    fay = foreman("fay")
    (smoke, seal) = (add_smoke(fay), add_cause(fay, add_symptom(fay, "Leak"), "Seal", 5))
    expect merge_causes(fay, seal, seal) fails e and e.message.contains("into itself")
    expect merge_causes(fay, seal, smoke.hose) fails e and e.message.contains("the same symptom")

    seen = seen_pair(fay, smoke.turbo, smoke.hose)
    rewrite = calls.Edit.of(seen.value.kept, CauseDetails { title: "Stuck EGR", minutes: 10 })
    _ = fay.send(Server.causes.update(smoke.hose, rewrite))
    expect fay.send(Server.merges.merge(seen)) fails e and e.code == "changed_elsewhere"

    merge_causes(fay, smoke.hose, smoke.filter)
    expect fay.send(Server.merges.merge(seen)) fails e
      and e.message == "“Stuck EGR” has been merged into “Blocked filter”."
    expect add_cause(fay, smoke.id, "stuck egr", 5) fails e
      and e.message.contains("merged into “Blocked filter”")
  })
}

test "a mechanic can't merge causes or separate them" with test_tabs {
  play(() => {
    ann = mechanic("ann")
    smoke = add_smoke(ann)
    merge_causes(foreman("fay"), smoke.turbo, smoke.hose)
    tab = ann.open_tab("/symptoms/{smoke.id}")
    tab.click("Also listed as “Worn turbo”")
    expect not tab.is_visible("Separate Worn turbo")
    tab.click("More for Split hose")
    expect tab.is_visible("Edit") and not tab.is_visible("Merge into another cause")
    expect merge_causes(ann, smoke.hose, smoke.filter) fails e and e.kind is :forbidden
    expect ann.send(Server.merges.separate(smoke.turbo)) fails e and e.kind is :forbidden
  })
}

test "two foremen merge in opposite directions while repairs come in, and none is lost" {
  play(() => {
    (ann, fay, gus) = (mechanic("ann"), foreman("fay"), foreman("gus"))
    smoke = add_smoke(ann)
    _ = record(ann, smoke.hose, "1")
    (one_way, other_way) =
      (seen_pair(fay, smoke.hose, smoke.turbo), seen_pair(gus, smoke.turbo, smoke.hose))
    simulate(only: [], () => {
      replies = tasks.map_index(4, i => match i {
        0 => fay.post_call(Server.merges.merge(one_way))
        1 => gus.post_call(Server.merges.merge(other_way))
        2 => ann.post_call(Server.repairs.record(smoke.hose, "2", "", ""))
        else => ann.post_call(Server.repairs.record(smoke.turbo, "3", "", ""))
      })

      expect replies.count(it => it.status() == 200) == 3
      expect tally(ann, smoke.id) is "Split hose 3, Blocked filter 0"
        | "Blocked filter 0, Worn turbo 3"
    })
  })
}

test "a merge is saved whole or not at all, even if the server crashes" {
  play(() => {
    fay = foreman("fay")
    smoke = add_smoke(fay)
    _ = (record(fay, smoke.hose, "1"), record(fay, smoke.turbo, "2"), record(fay, smoke.turbo, "3"))
    seen = seen_pair(fay, smoke.turbo, smoke.hose)
    _ = simulate(() => fay.post_call(Server.merges.merge(seen)))
    expect tally(fay, smoke.id) is "Split hose 3, Blocked filter 0"
      | "Blocked filter 0, Split hose 1, Worn turbo 2"
  })
}
