import test_tabs { css }
import server/scenarios { anonymous }
import ./main { play }
import ./workshop { add_symptom, mechanic }

with scenarios

test "a mechanic adds a symptom to an empty book" with test_tabs {
  play(() => {
    tab = mechanic("ann").open_tab("/")
    expect tab.has_text(css(".empty"), "The book is empty.")
    tab.click("Add a symptom")
    tab.type("Symptom", "Air leak")
    tab.type("System", "Brakes and air")
    tab.click("Add to the book")
    tab.visit("/")
    expect tab.texts(css(".symptoms h2")) == ["Air leak"]
    expect tab.texts(css(".symptoms .badge")) == ["Brakes and air"]
  })
}

test "the book is in order, and is narrowed by words and by system" with test_tabs {
  play(() => {
    ann = mechanic("ann")
    _ = add_symptom(ann, "White smoke")
    _ = add_symptom(ann, "smoke from a wheel", :brakes)
    _ = ann.send(Server.symptoms.add(SymptomDetails {
      title: "Derate",
      system: :exhaust,
      notes: "P20EE",
    }))

    tab = ann.open_tab("/")
    expect tab.texts(css(".symptoms h2")) == ["Derate", "smoke from a wheel", "White smoke"]
    tab.type("Search the book", "p20ee")
    expect tab.texts(css(".symptoms h2")) == ["Derate"]
    tab.type("Search the book", "SMOKE wh")
    expect tab.texts(css(".symptoms h2")) == ["smoke from a wheel", "White smoke"]
    tab.click("Engine")
    expect tab.texts(css(".symptoms h2")) == ["White smoke"]
    tab.type("Search the book", "rattle")
    expect tab.has_text(css(".empty"), "Nothing matches.")
  })
}

test "a stranger can't read the book or add to it" {
  play(() => {
    expect anonymous().send(Server.symptoms.list()) fails e and e.kind is :signed_out
    expect add_symptom(anonymous(), "Smoke") fails e and e.kind is :signed_out
  })
}
