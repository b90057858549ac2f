// The order in which to check a symptom's causes.

pub type Minutes = Int where 1 <= it <= 1_440, "Enter whole minutes, from 1 to 1,440."

// `repairs` is the number of confirmed repairs that this cause was the answer to.
pub data Candidate { id: Text, repairs: Size, minutes: Minutes }

// The brief's rule: the higher (repairs + 1) / minutes, or else the quicker check. The fractions
// are compared by multiplying across, since rounding would make false ties.
spec fn outranks(a: Candidate, b: Candidate) -> Bool {
  (a.repairs + 1) * b.minutes > (b.repairs + 1) * a.minutes
    or ((a.repairs + 1) * b.minutes == (b.repairs + 1) * a.minutes and a.minutes < b.minutes)
}

// Causes that are equal in both repairs and minutes stay in the order that they're given in.
pub fn ranked(candidates: [Candidate]) -> List<Candidate> {
  claim is_permutation(result, candidates)
  claim follows_the_rule(result)
  claim keeps_no_better_check_waiting(result)
  claim if ids_ascend(candidates) { ties_go_by_id(result) }

  var order = candidates.map(it => copy it)
  order.sort_with(goes_before)
  order
}

pub spec fn follows_the_rule(order: [Candidate]) -> Bool {
  every later in 0..order.size {
    every earlier in 0..later { not outranks(order[later], order[earlier]) }
  }
}

// Nobody is sent to a check while one that's better in one way, and no worse in the other, waits.
pub spec fn keeps_no_better_check_waiting(order: [Candidate]) -> Bool {
  every later in 0..order.size {
    every earlier in 0..later { not is_plainly_better(order[later], order[earlier]) }
  }
}

spec fn is_plainly_better(a: Candidate, b: Candidate) -> Bool {
  (a.repairs >= b.repairs and a.minutes < b.minutes)
    or (a.repairs > b.repairs and a.minutes <= b.minutes)
}

pub spec fn ids_ascend(candidates: [Candidate]) -> Bool {
  every later in 0..candidates.size {
    every earlier in 0..later { candidates[earlier].id < candidates[later].id }
  }
}

// Ids are given out in rising order, so this puts the older of two equal causes first.
pub spec fn ties_go_by_id(order: [Candidate]) -> Bool {
  every later in 0..order.size {
    every earlier in 0..later {
      (a, b) = (order[earlier], order[later])
      if a.repairs == b.repairs and a.minutes == b.minutes { a.id < b.id }
    }
  }
}

fn goes_before(a: Candidate, b: Candidate) -> Bool {
  for_a = i128(a.repairs + 1) * i128(b.minutes)
  for_b = i128(b.repairs + 1) * i128(a.minutes)
  if for_a == for_b { a.minutes < b.minutes } else { for_a > for_b }
}

// This is only for showing. The order doesn't depend on it.
pub fn score(repairs: Int, minutes: Minutes) -> F64 { (F64(repairs) + 1.0) / F64(minutes) }
