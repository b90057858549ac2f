import random
import test_tabs { css }
import server/scenarios { wait }
import ../share/jobs { JobNumber, Truck }
import ./main { play }
import ./workshop { add_smoke, foreman, mechanic, record, strike_job }

with scenarios, test_tabs

test "the log has the newest job first, and finds one by any spelling, its truck or its mechanic" {
  play(() => {
    (ann, bo) = (mechanic("ann"), mechanic("deniz"))
    (smoke, tab) = (add_smoke(ann), ann.open_tab("/repairs"))
    expect tab.is_visible("No repairs have been recorded yet.")
    _ = record(ann, smoke.hose, "J-20", "Unit 7")
    wait(1s)
    _ = record(bo, smoke.turbo, "J-0003")
    wait(1s)
    _ = record(ann, smoke.turbo, "J-100", "Unit 8")
    wait(1s)
    expect tab.texts(css(".row-link")) == ["J-100", "J-0003", "J-20"]
    expect tab.has_text(css("tbody tr:last-child"), "Split hose")
    expect tab.has_text(css("tbody tr:last-child"), "Unit 7")

    for (search, found) in [("j3", "J-0003"), ("unit 7", "J-20"), ("turbo ANN", "J-100")] {
      tab.type("Search", search)
      wait(1s)
      expect tab.texts(css(".row-link")) == [found]
    }
  })
}

test "a search for a truck finds its repairs, however it was spelled on each" {
  play(() => {
    fay = foreman("fay")
    hose = add_smoke(fay).hose
    jobs: List<(JobNumber, Truck)> = [
      ("501", "Unit 12"), ("502", "unit-12"), ("503", "Unit 7"), ("504", ""),
    ]
    for (number, truck) in jobs {
      _ = record(fay, hose, number, truck)
      wait(1s)
    }

    strike_job(fay, "501")
    tab = fay.open_tab("/repairs")
    for search in ["unit-12", "UNIT12", "Unit 12"] {
      tab.type("Search", search)
      wait(1s)
      expect tab.texts(css(".row-link")) == ["502", "501"]
    }

    expect fay.open_tab("/repairs?search=unit12&filter=status:struck").texts(css(".row-link"))
      == ["501"]
    expect fay.open_tab("/repairs?search=hose").count(css(".row-link")) == 4
    expect fay.open_tab("/repairs?search=--").count(css(".row-link")) == 0
  })
}

// Returns a truck's name with spaces and hyphens put in, and the same with capitals and accents
// too.
fn spellings(truck: Str, edit dice: random.Rng) -> (Text, Text) {
  var plain = "", typed = ""
  for char in truck.chars {
    gap = ["", "", "", " ", "-"][dice.below(5)]
    plain += "{gap}{char}"
    typed += gap + if char == 'u' { ["u", "U", "ü"][dice.below(3)] } else { "{char}" }
  }

  (plain, typed)
}

test "any spelling of a truck finds all of its repairs, and others only by their words" (
  seed: u64,
) {
  play(() => {
    fay = foreman("fay")
    hose = add_smoke(fay).hose
    trucks = ["unit12", "unit120", "12", "u7", ""]
    var dice = random.new(seed), jobs = List<(Text, Text, Text)>()
    for job in 501..=510 {
      truck = trucks[dice.below(trucks.size)]
      (plain, typed) = spellings(truck, edit dice)
      _ = record(fay, hose, JobNumber.of("{job}") else never, Truck.of(typed) else never)
      jobs.push(("{job}", truck, "{job} {plain} black smoke split hose fay"))
    }

    for wanted in trucks[..4] {
      for _ in 0..3 {
        (plain, search) = spellings(wanted, edit dice)
        expected = jobs.filter(((_, truck, text)) => {
          truck == wanted or plain.words().list().all(word => text.contains(word))
        })

        found = fay.send(Server.repair_log.page(Query { search })).rows
        expect found.map(it => copy it.job).sorted() == expected.map(it => copy it.0)
      }
    }
  })
}

test "the second page starts where the first one ends" {
  play(() => {
    ann = mechanic("ann")
    smoke = add_smoke(ann)
    for number in 1..=27 {
      _ = record(ann, smoke.hose, JobNumber.of("{number}") else never)
      wait(1s)
    }

    expect ann.open_tab("/repairs?page=2").texts(css(".row-link")) == ["2", "1"]
    expect ann.open_tab("/repairs?page=2&sort=recorded_at").texts(css(".row-link")) == ["26", "27"]
  })
}
