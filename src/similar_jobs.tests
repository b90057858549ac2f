import random
import server/scenarios
import ../share/jobs { JobNumber, job_key }
import ./main { play }
import ./repairs
import ./workshop {
  add_cause, add_smoke, add_symptom, foreman, mechanic, record, strike_job, tally,
}
import ./symptoms

with scenarios

test "one job isn't counted again, unasked, because its number was written another way" {
  play(() => {
    ann = mechanic("ann")
    smoke = add_smoke(ann)
    _ = (record(ann, smoke.hose, "J-4471"), record(ann, smoke.hose, "24-0451"))
    others: List<JobNumber> = ["4471", "Job 4471", "No. 4471", "24 0451"]
    for number in others {
      _ = ann.post_call(Server.repairs.record(smoke.hose, number, "", ""))
    }

    expect tally(ann, smoke.id) == "Split hose 2, Blocked filter 0, Worn turbo 0"
  })
}

// Few digits, so that numbers often have the same ones, with all that may come round them.
fn drawn_number(edit dice: random.Rng) -> JobNumber {
  var number: Text = ["", "", "J-", "k", "Job ", "No. ", "#", "0"][dice.below(8)]
  for _ in 0..=dice.below(3) {
    number += ["0", "4", "4", "7"][dice.below(4)]
    number += ["", "", "", " ", "-", "/", "a"][dice.below(7)]
  }

  JobNumber.of(number) else never
}

// Reads a number's digits as one whole number, which drops the zeros at the start.
fn value_of(number: Str) -> Int {
  var value = 0
  for byte in number.bytes {
    if byte.is_digit() { value = value * 10 + Int(byte - '0') }
  }

  value
}

test "a new number counts unasked just when no job in the book has its digits" (seed: u64) {
  set_time_limit(2m)
  play(() => {
    fay = foreman("fay")
    causes = [add_smoke(fay).hose, add_cause(fay, add_symptom(fay, "Leak"), "Seal", 5)]
    var dice = random.new(seed), book = List<JobNumber>(), struck = 0
    for _ in 0..60 {
      (number, cause) = (drawn_number(edit dice), causes[dice.below(2)])
      is_new = not book.any(it => job_key(it) == job_key(number))
      similar = book.filter(it => value_of(it) == value_of(number))
      if not is_new {
        expect record(fay, cause, number) is not :counted
      } else if similar.is_empty() {
        expect record(fay, cause, number) is :counted
        book.push(number)
        if dice.below(3) == 0 {
          strike_job(fay, job_key(number))
          struck += 1
        }
      } else {
        expect record(fay, cause, number) fails e and e.kind is :invalid
      }

      expect fay.send(Server.symptoms.list()).sum(it => it.repairs) == book.size - struck
    }
  })
}
