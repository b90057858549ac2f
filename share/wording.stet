// Guessing whether two titles name the same thing. It's only ever a suggestion for a person.
import text_search

const filler: List<Text> = ["and", "the", "not", "with", "from", "fault", "faulty", "bad", "worn"]

// The words that carry a title's meaning, cut short so that "leaks" matches "leaking".
pub fn key_words(title: Str) -> Set<Text> {
  var words = Set<Text>()
  for word in text_search.fold(title)
      .replace("-", " ")
      .replace("/", " ")
      .replace(",", " ")
      .split(' ') {
    if word.size >= 3 and not filler.has(word) { _ = words.add(word.first_bytes(4)) }
  }

  words
}

// Two titles are alike if they share more than half of the shorter one's key words.
pub fn are_alike(a: Set<Text>, b: Set<Text>) -> Bool {
  var shared = 0
  for word in a {
    if b.has(word) { shared += 1 }
  }

  shared * 2 > min(a.size, b.size)
}
