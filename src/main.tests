// Scenes run the real main on a simulated network, disk and clock.
import test_tabs
import server/scenarios
import ../share/jobs { JobNumber, NamedTruck, Truck }
import ./checklists
import ./forms { open_by_form, record_by_form }
import ./job_work { NoteText }
import ./open_jobs
import ./retiring
import ./rulings { Reason }
import ./state { Title }
import ./workshop {
  add_cause, add_smoke, add_symptom, foreman, merge_causes, open_job, record, rule_out,
}

// Starts the server and runs a scene. Put any settings that the server needs here, as in "LIMIT=5".
pub fn play(scene: fn()) {
  settings: [Str] = [
    "ADMIN_EMAIL=admin@example.com",
    "ADMIN_PASSWORD=a-password",
    "SMTP={scenarios.mail_relay_address("smtp")}",
    "MAIL_FROM=app@example.com",
    "SITE_URL=https://app.example",
  ]

  scenarios.run(main, settings: settings, scene)
}

test "a foreman who presses things at random never breaks the page" with scenarios, test_tabs {
  set_time_limit(10m)
  play(() => {
    fay = foreman("fay")
    smoke = add_smoke(fay)
    _ = (record(fay, smoke.hose, "1"), record(fay, smoke.turbo, "1"))
    job = open_job(fay, smoke.id, "2")
    fay.open_tab(each("/symptoms/{smoke.id}", "/repairs/1", "/jobs/{job}")).run_random_steps(60)
  })
}

// Gives a name that's as long as it may be, and isn't the same as one with another `first`.
fn longest(first: Str, word: Str) -> Title {
  Title.of("{first} {word.repeat(120)}".first_bytes(120)) else never
}

test "every screen fits a phone, however long the names are" with scenarios, test_tabs {
  set_time_limit(5m)
  play(() => {
    (fay, word) = (foreman("fay"), each("hose ", "hose"))
    symptom = add_symptom(fay, longest("A", word))
    ids = ["B", "C", "D", "E"].map(first => add_cause(fay, symptom, longest(first, word), 1_440))
    (job, truck) = (JobNumber.of("4".repeat(30)) else never, Truck.of("W".repeat(20)) else never)
    _ = (record(fay, ids[0], job, truck), record(fay, ids[1], "5", truck))
    _ = record(fay, ids[2], "5")
    merge_causes(fay, ids[2], ids[0])
    fay.send(Server.retiring.set_cause(ids[3], true))
    fay.send(Server.checklists.set_ruled_out(ids[0], true))

    tab = fay.open_tab("/")
    tab.resize(390, 800)
    for path in [
      "/",
      "/symptoms/{symptom}",
      "/repairs",
      "/repairs/5",
      "/desk",
      "/people",
      "/account",
    ] {
      tab.visit(path)
      expect (path, tab.overflows_horizontally(test_tabs.css("main"))) == (path, false)
    }

    tab.visit("/symptoms/{symptom}")
    record_by_form(tab, longest("B", word), "J-5")
    expect tab.is_visible("Mine is a different job")
    expect not tab.overflows_horizontally(test_tabs.css("dialog"))
  })
}

test "a job's screens fit a phone, however long the names and notes are" with scenarios, test_tabs {
  set_time_limit(5m)
  play(() => {
    (fay, word) = (foreman("fay"), each("hose ", "hose"))
    symptom = add_symptom(fay, longest("A", word))
    ids = ["B", "C", "D"].map(first => add_cause(fay, symptom, longest(first, word), 1_440))
    numbers = ["4", "5", "6"].map(digit => JobNumber.of(digit.repeat(30)) else never)
    var jobs = List<Text>()
    for number in numbers {
      id = open_job(fay, symptom, number, NamedTruck.of("W".repeat(20)) else never)
      for cause in ids { rule_out(fay, id, cause) }
      fay.send(Server.job_work.add_note(id, NoteText.of(word.repeat(800)) else never))
      if jobs.is_empty() { _ = record(fay, ids[0], number) }
      jobs.push(id)
    }

    fay.send(Server.open_jobs.close(jobs[1], Reason.of(word.repeat(100)) else never))
    merge_causes(fay, ids[1], ids[0])
    fay.send(Server.retiring.set_cause(ids[2], true))

    tab = fay.open_tab("/")
    tab.resize(390, 800)
    for path in jobs.map(id => "/jobs/{id}") + ["/", "/repairs/{numbers[0]}"] {
      tab.visit(path)
      expect (path, tab.overflows_horizontally(test_tabs.css("main"))) == (path, false)
    }

    tab.visit("/jobs/{jobs[2]}")
    expect tab.texts(test_tabs.css(".signposts a")) == ["1 note", "Also in on Mar 1, 2027"]
    tab.click("Correct this job")
    expect not tab.overflows_horizontally(test_tabs.css("dialog"))
    tab.click("Cancel")
    tab.visit("/symptoms/{symptom}")
    _ = open_job(fay, symptom, "7")
    open_by_form(tab, "J-7")
    expect tab.is_visible("Mine is a different job")
    expect not tab.overflows_horizontally(test_tabs.css("dialog"))
  })
}
