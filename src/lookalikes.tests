import test_tabs { css }
import server/scenarios
import ./causes
import ./desk
import ./main { play }
import ./retiring
import ./state { Cause, Symptom, SymptomDetails, Title }
import ./workshop { add_cause, add_smoke, add_symptom, foreman, mechanic, record, tally }

with scenarios, test_tabs

test "a mechanic is warned of a likely duplicate, and may add it anyway" {
  play(() => {
    ann = mechanic("ann")
    tab = ann.open_tab("/symptoms/{add_smoke(ann).id}")
    tab.click("Add a cause")
    tab.type("Cause", "Hose has split")
    tab.type("Minutes to check", "8")
    expect tab.has_text(css("dialog"), "“Split hose” is already listed.")
    tab.click("Add to the list")
    expect tab.count(css(".cause")) == 4
  })
}

test "the foreman keeps either of two lookalikes, and isn't asked again after separating them" {
  play(() => {
    fay = foreman("fay")
    smoke = add_smoke(fay)
    twin = add_cause(fay, smoke.id, "Hose has split", 20)
    _ = add_cause(fay, add_symptom(fay, "Leak"), "Split hose", 5)
    _ = (record(fay, smoke.hose, "1"), record(fay, twin, "2"))
    tab = fay.open_tab("/desk")
    expect tab.texts(css(".twin strong")) == ["Split hose", "Hose has split"]
    expect tab.texts(css(".waiting-count")) == ["1"]

    if each(true, false) {
      tab.click("Merge, and keep Split hose")
      expect tally(fay, smoke.id) == "Split hose 2, Blocked filter 0, Worn turbo 0"
      fay.send(Server.merges.separate(twin))
    } else {
      tab.click("Merge, and keep Hose has split")
      expect tally(fay, smoke.id) == "Blocked filter 0, Hose has split 2, Worn turbo 0"
      fay.send(Server.merges.separate(smoke.hose))
    }

    expect fay.send(Server.desk.waiting()).lookalikes.is_empty()
  })
}

test "only a foreman can say that two causes are different" {
  play(() => {
    (ann, fay) = (mechanic("ann"), foreman("fay"))
    smoke = add_smoke(ann)
    twin = add_cause(ann, smoke.id, "Blocked fuel filter", 20)
    expect ann.send(Server.lookalikes.tell_apart(twin, smoke.filter)) fails e
      and e.kind is :forbidden
    tab = fay.open_tab("/desk")
    tab.click("They're different")
    expect tab.is_visible("Nothing is waiting for you.")
    expect ann.send(Server.causes.list(smoke.id)).size == 4
  })
}

test "the desk doesn't ask about what has been retired" {
  play(() => {
    fay = foreman("fay")
    smoke = add_smoke(fay)
    twin = add_cause(fay, smoke.id, "Hose has split", 20)
    expect fay.send(Server.desk.waiting()).lookalikes.size == 1
    if each(true, false) {
      fay.send(Server.retiring.set_cause(twin, true))
    } else {
      fay.send(Server.retiring.set_symptom(smoke.id, true))
    }

    expect fay.send(Server.desk.waiting()).lookalikes.is_empty()
  })
}

test "six injectors put five questions on the desk, and not fifteen" {
  play(() => {
    fay = foreman("fay")
    misfire = add_symptom(fay, "Misfire")
    for cylinder in 1..=6 {
      _ = add_cause(fay, misfire, Title.of("Injector {cylinder}") else never, 5)
    }

    expect fay.send(Server.desk.waiting()).lookalikes.size == 5
  })
}

type Family = Int where 0 <= it < 3
type Families = List<Family> where 1 <= it.size <= 12

test "the desk shows fewer pairs than there are causes, and comes to every alike pair in the end" (
  families: Families,
) {
  var db = State {}, alike = List<(Text, Text)>()
  db.symptoms.insert("smoke", Symptom {
    details: SymptomDetails { title: "Smoke", system: :engine },
  })

  for at, family in families {
    title = Title.of("{["Injector", "Hose", "Sensor"][family]} {at}") else never
    db.causes.insert(at.zero_pad(2), Cause {
      symptom_id: "smoke",
      details: CauseDetails { title, minutes: 5 },
      editor_id: "ann",
      edited_at: Moment.epoch(),
    })

    for older in 0..at {
      if families[older] == family { alike.push((older.zero_pad(2), at.zero_pad(2))) }
    }
  }

  var asked = List<(Text, Text)>()
  loop {
    waiting = find_all(db)
    expect waiting.size < families.size
    pair = waiting.first()?.pair else break
    asked.push((pair.kept_id, pair.duplicate_id))
    db.tell_apart(pair.kept_id, pair.duplicate_id, "fay")
  }

  expect asked.sorted() == alike.sorted()
}
