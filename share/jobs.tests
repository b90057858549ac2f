import random

expect job_key(each("J-4471", "j4471", " J 44 71 ", "#J/4471.", "J-004471")) == "J-4471"
expect job_key(each("W.O. 100", "wo100")) == "WO-100"
expect job_key(each("4471/2", "4471 - 02", "4471.2")) == "4471-2"
expect job_key("44712") == "44712"
expect job_key("000") == "0"
expect job_key("4471a") == "4471-A"

expect job_digits(each("4471", "J-4471", "No. 04471", "0-0 44/71b")) == "4471"
expect job_digits(each("24-0451", "24 0451")) == "240451"
expect job_digits("4471/1") == "44711"
expect job_digits("J-0") == job_digits("000")

expect is_job_number(each("7", "J-4471", "wo 12/3"))
expect not is_job_number(each("", " ", "---", "none", "J–4471", "Ј4471", "4471\n", "1".repeat(31)))

test "different numbers never share a key" (job: u32, line: u8) {
  expect job_key("J{job}/{line}") == "J-{job}-{line}"
}

test "a key is its own key, so it finds its job when it's typed in" (number: Text) {
  expect job_key(job_key(number)) == job_key(number)
}

test "a job number has only unaccented letters, digits, spaces and five marks" {
  allowed = "abcdefghijklmnopqrstuvwxyzABCDEFGHIJKLMNOPQRSTUVWXYZ0123456789 -/.#_"
  for code in 0..0x500 {
    char = Char.of(code) else never
    expect is_job_number("4{char}1") == allowed.contains("{char}")
  }

  expect is_job_number("1".repeat(30))
}

// ## Spellings that are drawn by the rule in NOTES.md

// What's on a job card. Letters that follow letters are one word.
type Part = letter(Letter) | number(u16)
type Letter = Int where 0 <= it < 26
type Card = List<Part> where 1 <= it.size <= 5

// The keys are saved, so this also fails if their form changes.
fn name_of(card: [Part]) -> Text {
  var name = ""
  for at, part in card {
    if at > 0 and not (part is :letter(_) and card[at - 1] is :letter(_)) { name += "-" }
    name += match part {
      :letter(letter) => letter_in("ABCDEFGHIJKLMNOPQRSTUVWXYZ", letter)
      :number(number) => "{number}"
    }
  }

  name
}

fn letter_in(alphabet: Str, at: Int) -> Text { "{Char(alphabet[at])}" }

fn spell(card: Card, edit dice: random.Rng) -> Text {
  var tight = marks(0, edit dice)
  for at, part in card {
    tight += match part {
      :letter(letter) => letter_in(
        ["abcdefghijklmnopqrstuvwxyz", "ABCDEFGHIJKLMNOPQRSTUVWXYZ"][dice.below(2)],
        letter,
      )
      :number(number) => "0".repeat(dice.below(3)) + "{number}"
    }

    parts_numbers = part is :number(_) and card.get(at + 1) is some(:number(_))
    tight += marks(if parts_numbers { 1 } else { 0 }, edit dice)
  }

  // A space can go anywhere, even inside a number.
  var spaced = ""
  for char in tight.chars {
    spaced += if dice.below(4) == 0 { " {char}" } else { "{char}" }
  }

  spaced + " ".repeat(dice.below(2))
}

fn marks(at_least: Int, edit dice: random.Rng) -> Text {
  var drawn = ""
  for _ in 0..at_least + dice.below(3) { drawn += letter_in("-/.#_", dice.below(5)) }
  drawn
}

test "every spelling of a card has that card's key, and so no other card's" (
  card: Card,
  seed: u64,
) {
  var dice = random.new(seed)
  for _ in 0..20 {
    spelling = spell(card, edit dice)
    expect job_key(spelling) == name_of(card)
    expect is_job_number(spelling) == (card.any(it => it is :number(_)) and spelling.size <= 30)
  }
}

// Follows the rule a clause at a time, where `job_key` does it all in one pass.
fn plain_key(number: Str) -> Text {
  var letters_apart = ""
  for char in number.replace(" ", "").upper_ascii().chars {
    letters_apart += if char is 'A'..='Z' {
      " {char} "
    } else if char.is_digit() {
      "{char}"
    } else {
      " "
    }
  }

  name_of(letters_apart.words().list().map(word => {
    if word.to_int() is some(value) {
      Part.number(u16(value))
    } else {
      :letter(Letter.of(Int(word[0] - 'A')) else never)
    }
  }))
}

test "every short text has the key that the rule gives it" {
  var texts: List<Text> = [""]
  for _ in 0..5 {
    texts = texts.flat_map(text => ["0", "1", "a", "Z", " ", "-", "/"].map(last => text + last))
    for text in texts { expect job_key(text) == plain_key(text) }
  }
}
