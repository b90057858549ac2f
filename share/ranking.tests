// Each cause is an id, its repairs and its minutes.
fn order_of(causes: List<(Text, Size, Minutes)>) -> Text {
  candidates = causes.map(((id, repairs, minutes)) => Candidate { id, repairs, minutes })
  ranked(candidates).map(it => it.id).join(" ")
}

expect order_of([]) == ""

test "with no repairs yet, the quickest check is first" {
  expect order_of([("pump", 0, 60), ("fuse", 0, 2), ("filter", 0, 15)]) == "fuse filter pump"
}

test "a slower check overtakes a quicker one only once it has earned more than a tie" {
  expect order_of([("filter", 1, 15), ("fuse", 0, 5)]) == "fuse filter"
  expect order_of([("filter", 2, 15), ("fuse", 0, 5)]) == "fuse filter"
  expect order_of([("fuse", 0, 5), ("filter", 3, 15)]) == "filter fuse"
}

test "scores that differ only far after the point aren't a tie" {
  expect order_of([("quicker", 1_437, 1_439), ("slower", 1_438, 1_440)]) == "slower quicker"
}

test "causes that are equal in both ways keep their order" {
  expect order_of([("b", 1, 10), ("a", 1, 10), ("c", 1, 10)]) == "b a c"
}

test "the order agrees with plain division" (causes: List<(u8, u8)>) {
  candidates = causes.map(((repairs, minutes)) => Candidate {
    id: "",
    repairs: Int(repairs),
    minutes: Int(minutes) + 1,
  })

  expect ranked(candidates)
    == candidates.sorted_by(it => (-score(it.repairs, it.minutes), it.minutes))
}
