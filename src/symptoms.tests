import random
import test_tabs { css }
import unicode
import server/scenarios { anonymous }
import ./main { play }
import ./state { CauseDetails, Title }
import ./workshop { add_cause, add_smoke, add_symptom, mechanic }

with scenarios

test "a mechanic adds a symptom to an empty book" with test_tabs {
  play(() => {
    tab = mechanic("ann").open_tab("/")
    expect tab.has_text(css(".empty"), "The book is empty.")
    tab.click("Add a symptom")
    tab.type("Symptom", "Air leak")
    tab.type("System", "Brakes and air")
    tab.click("Add to the book")
    tab.visit("/")
    expect tab.texts(css(".symptoms h2")) == ["Air leak"]
    expect tab.texts(css(".symptoms .badge")) == ["Brakes and air"]
  })
}

test "the book is in order, and is narrowed by words and by system" with test_tabs {
  play(() => {
    ann = mechanic("ann")
    _ = add_symptom(ann, "White smoke")
    _ = add_symptom(ann, "smoke from a wheel", :brakes)
    _ = ann.send(Server.symptoms.add(SymptomDetails {
      title: "Derate",
      system: :exhaust,
      notes: "P20EE",
    }))

    tab = ann.open_tab("/")
    expect tab.texts(css(".symptoms h2")) == ["Derate", "smoke from a wheel", "White smoke"]
    tab.type("Search the book", "p20ee")
    expect tab.texts(css(".symptoms h2")) == ["Derate"]
    tab.type("Search the book", "SMOKE wh")
    expect tab.texts(css(".symptoms h2")) == ["smoke from a wheel", "White smoke"]
    tab.click("Engine")
    expect tab.texts(css(".symptoms h2")) == ["White smoke"]
    tab.type("Search the book", "rattle")
    expect tab.has_text(css(".empty"), "Nothing matches.")
  })
}

test "a symptom is only in the book once, however it's typed" with test_tabs {
  play(() => {
    ann = mechanic("ann")
    (_, leak) = (add_symptom(ann, "White smoke"), add_symptom(ann, "Leak"))
    tab = ann.open_tab("/")
    tab.click("Add a symptom")
    tab.type("Symptom", " white SMOKE")
    tab.type("System", "Engine")
    tab.click("Add to the book")
    expect tab.is_visible("That symptom is already in the book.")

    was = SymptomDetails { title: "Leak", system: :engine }
    renaming = Edit.of(was, SymptomDetails { ..was, title: "White smoke" })
    expect ann.send(Server.symptoms.update(leak, renaming)) fails e and e.kind is :invalid
  })
}

test "a second space between its words doesn't make a new symptom" {
  play(() => {
    ann = mechanic("ann")
    _ = add_symptom(ann, "Black smoke")
    expect add_symptom(ann, "Black  smoke") fails e
      and e.message == "That symptom is already in the book."
  })
}

test "a phone's apostrophes, quotes and dashes don't make a new symptom or cause" with test_tabs {
  play(() => {
    (ann, bo) = (mechanic("ann"), mechanic("bo"))
    smoke = add_smoke(ann)
    _ = add_symptom(ann, "Won’t start")
    expect ann.open_tab("/").texts(css(".symptoms h2")) == ["Black smoke", "Won’t start"]

    was = SymptomDetails { title: "Black smoke", system: :engine }
    renaming = Edit.of(was, SymptomDetails { ..was, title: "won't start" })
    expect add_symptom(bo, "won't start") fails e and e.message.contains("already in")
    expect bo.send(Server.symptoms.update(smoke.id, renaming)) fails e
      and e.message.contains("already in")
    expect add_symptom(bo, "Wont start") succeeds

    _ = add_cause(ann, smoke.id, `2" pipe - split`, 5)
    expect add_cause(bo, smoke.id, "2” pipe – split", 5) fails e
      and e.message.contains("already on")
  })
}

// Keyboards type these for one another.
const mark_families: List<Text> = ["'‘’", `"“”`, "-–—"]

test "two names that differ in one mark are the same just if it's of one family" {
  marks = "'‘’\"“”-–—,._`´′−аa".chars.list()
  (a, b) = (marks[each(0..marks.size)], marks[each(0..marks.size)])
  expect (title_key("2{a}x{a}") == title_key("2{b}x{a}"))
    == (a == b or mark_families.any(it => it.contains("{a}") and it.contains("{b}")))
}

// Changes a title only in ways that a reader can't see, in case, or as another keyboard would.
pub fn respelled(title: Str, edit dice: random.Rng) -> Title {
  gaps = [" ", "  ", "\u{a0}", " \t", "\n", "\u{202f}", " \u{200b} "]
  unseen = ["", "", "", "", "\u{ad}", "\u{200b}", "\u{200e}", "\u{feff}"]
  var spelling = " ".repeat(dice.below(2))
  for char in title.chars {
    spelling += if char == ' ' {
      gaps[dice.below(gaps.size)]
    } else if mark_families.first_where(it => it.contains("{char}")) is some(family) {
      "{family.chars.list()[dice.below(3)]}"
    } else {
      ["{char}", unicode.upper("{char}")][dice.below(2)]
    }

    spelling += unseen[dice.below(unseen.size)]
  }

  Title.of(spelling) else never
}

test "no symptom or cause is given a name that reads like another's, but each may respell its own" {
  play(() => {
    ann = mechanic("ann")
    smoke = add_smoke(ann)
    leak = add_symptom(ann, "Leak")
    held_symptom: Title = `Won't start - "click"`
    held_cause: Title = `Driver's 2" hose - split`
    _ = (add_symptom(ann, held_symptom), add_cause(ann, smoke.id, held_cause, 5))
    var dice = random.new(1)
    var own_symptom = SymptomDetails { title: "Leak", system: :engine }
    var own_cause = CauseDetails { title: "Worn turbo", minutes: 30 }
    for _ in 0..30 {
      symptom = SymptomDetails { ..own_symptom, title: respelled(held_symptom, edit dice) }
      expect ann.send(Server.symptoms.add(symptom)) fails e and e.message.contains("already in")
      expect ann.send(Server.symptoms.update(leak, Edit.of(own_symptom, symptom))) fails e
        and e.message.contains("already in")

      cause = CauseDetails { ..own_cause, title: respelled(held_cause, edit dice) }
      expect ann.send(Server.causes.add(smoke.id, cause)) fails e
        and e.message.contains("already on")
      expect ann.send(Server.causes.update(smoke.turbo, Edit.of(own_cause, cause))) fails e
        and e.message.contains("already on")

      new_symptom = SymptomDetails {
        ..own_symptom,
        title: respelled("Leak - driver's side", edit dice),
      }

      own_symptom = ann.send(Server.symptoms.update(leak, Edit.of(own_symptom, new_symptom)))
      new_cause = CauseDetails { ..own_cause, title: respelled("Worn turbo", edit dice) }
      own_cause = ann.send(Server.causes.update(smoke.turbo, Edit.of(own_cause, new_cause)))
    }

    // A difference that a reader can see still counts.
    _ = (add_cause(ann, smoke.id, "Pin 1 2", 5), add_cause(ann, smoke.id, "Pin 12", 5))
  })
}

test "a stranger can't read the book or add to it" {
  play(() => {
    expect anonymous().send(Server.symptoms.list()) fails e and e.kind is :signed_out
    expect add_symptom(anonymous(), "Smoke") fails e and e.kind is :signed_out
  })
}
