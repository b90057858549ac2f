import calls { Edit }
import test_tabs { BrowserTab, css }
import server/scenarios
import ./causes
import ./main { play }
import ./repair_log
import ./state { CauseDetails, SymptomDetails }
import ./workshop {
  add_cause, add_smoke, add_symptom, foreman, mechanic, merge_causes, record, seen_job, strike_job,
}
import ./rulings
import ./repairs
import ./symptoms

with scenarios

test "a mechanic can't hand a cause's repairs to another fault" {
  play(() => {
    ann = mechanic("ann")
    smoke = add_smoke(ann)
    _ = record(ann, smoke.hose, "1")
    was = CauseDetails { title: "Split hose", minutes: 10 }
    _ = ann.post_call(Server.causes.update(smoke.hose, Edit.of(was, CauseDetails {
      ..was,
      title: "Stuck EGR",
    })))

    expect ann.send(Server.repair_log.one("1")).summary.cause == "Split hose"
  })
}

fn edit_cause(tab: BrowserTab, title: Str) {
  tab.click("More for {title}")
  tab.click("Edit")
}

fn save(tab: BrowserTab, field: Str, text: Str) {
  tab.type(field, text)
  tab.click("Save")
  scenarios.wait(1s)
}

fn says_a_foreman_must(tab: BrowserTab) -> Bool {
  tab.has_text(css("dialog"), "a foreman has to change its name")
}

test "a mechanic renames until there's a report, and then only a foreman can" with test_tabs {
  play(() => {
    (ann, fay) = (mechanic("ann"), foreman("fay"))
    symptom = add_symptom(ann, "Smoke")
    (hose, pipe) = (add_cause(ann, symptom, "Hose", 10), add_cause(ann, symptom, "Pipe", 10))
    tab = ann.open_tab("/symptoms/{symptom}")
    edit_cause(tab, "Hose")
    expect not says_a_foreman_must(tab)
    save(tab, "Cause", "Split hose")
    tab.click("Edit this symptom")
    expect not says_a_foreman_must(tab)
    save(tab, "Symptom", "Black smoke")

    _ = record(ann, hose, "1")
    strike_job(fay, "1")
    scenarios.wait(2s)
    edit_cause(tab, "Split hose")
    expect says_a_foreman_must(tab)
    tab.type("Minutes to check", "7")
    save(tab, "Cause", "Worn turbo")
    expect tab.has_text(css("dialog"), "Only a foreman can rename a cause that has reports.")
    expect tab.texts(css(".cause h2")) == ["Split hose", "Pipe"]
    expect tab.texts(css(".minutes")) == ["10 min", "10 min"]
    save(tab, "Cause", "Split hose")
    expect tab.texts(css(".minutes")) == ["7 min", "10 min"]

    tab.click("Edit this symptom")
    expect says_a_foreman_must(tab)
    tab.type("Notes", "Worse uphill")
    save(tab, "Symptom", "White smoke")
    expect tab.has_text(css("dialog"), "Only a foreman can rename a symptom that has reports.")
    expect tab.texts(css("h1")) == ["Black smoke"] and tab.count(css(".heading .written")) == 0
    save(tab, "Symptom", "Black smoke")
    expect tab.texts(css(".heading .written")) == ["Worse uphill"]

    merge_causes(fay, hose, pipe)
    scenarios.wait(2s)
    edit_cause(tab, "Pipe")
    expect says_a_foreman_must(tab)
    save(tab, "Cause", "Worn turbo")
    expect tab.texts(css(".cause h2")) == ["Pipe"]

    office = fay.open_tab("/symptoms/{symptom}")
    edit_cause(office, "Pipe")
    expect not says_a_foreman_must(office)
    save(office, "Cause", "Boost pipe")
    office.click("Edit this symptom")
    expect not says_a_foreman_must(office)
    save(office, "Symptom", "Dark smoke")
    expect office.texts(css("h1")) == ["Dark smoke"]
      and office.texts(css(".cause h2")) == ["Boost pipe"]
  })
}

test "an overruled report keeps a name, and one that's taken back doesn't" {
  play(() => {
    (ann, fay) = (mechanic("ann"), foreman("fay"))
    (smoke, leak) = (add_smoke(ann), add_symptom(ann, "Leak"))
    seal = add_cause(ann, leak, "Seal", 5)
    _ = (record(fay, smoke.hose, "1"), record(ann, seal, "1"))
    (seen, is_overruled) = (seen_job(fay, "1"), each(true, false))
    if is_overruled {
      fay.send(Server.rulings.uphold(seen, smoke.hose))
    } else {
      _ = ann.send(Server.repairs.withdraw("1", seen.value.report_ids[1]))
    }

    cause = CauseDetails { title: "Seal", minutes: 5 }
    symptom = SymptomDetails { title: "Leak", system: :engine }
    replies = [
      ann.post_call(Server.causes.update(seal, Edit.of(cause, CauseDetails {
        ..cause,
        title: "SEAL",
      }))),
      ann.post_call(Server.symptoms.update(leak, Edit.of(symptom, SymptomDetails {
        ..symptom,
        title: "LEAK",
      }))),
    ]

    expect replies.map(it => it.status()) == if is_overruled { [403, 403] } else { [200, 200] }
  })
}
