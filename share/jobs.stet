// Job numbers and trucks, which people copy from a job card and spell in different ways.
import text_search

pub type JobNumber = Text
  where is_job_number(it), "Enter the number on the job card, such as J-4471."

pub type Truck = Text where it.char_count() <= 20, "Enter up to 20 characters."

pub type NamedTruck = Text
  where not it.is_blank() and it.char_count() <= 20, "Enter the truck, in up to 20 characters."

// Any other character is refused, since one that only looks like a hyphen or a letter would let a
// job in twice.
pub fn is_job_number(text: Str) -> Bool {
  text.size <= 30 and text.bytes.any(byte => byte.is_digit()) and text.bytes.all(byte => {
    byte is '0'..='9' | 'a'..='z' | 'A'..='Z' | ' ' | '-' | '/' | '.' | '#' | '_'
  })
}

// What `job_key` gives. A job is known by this, whether it was opened, recorded or both. The code
// calls one a `key`, except in an export's parameters and replies, where it's `job: JobKey`.
pub type JobKey = Text

// Two spellings of one job number have the same key. Case, spaces and leading zeros don't matter,
// and nor does punctuation unless it parts two numbers. So "j 04471" is "J-4471", but "4471/2"
// isn't "44712".
pub fn job_key(number: Str) -> Text {
  var parts = List<Text>(), is_parted = false
  for byte in number.upper_ascii().bytes {
    if byte == ' ' { continue }
    if byte is not '0'..='9' | 'A'..='Z' {
      is_parted = true
      continue
    }

    if begins_part(parts, byte, is_parted) { parts.push("") }
    edit part = parts[parts.size - 1]
    if part == "0" { part.clear() }
    part.push(byte)
    is_parted = false
  }

  parts.join("-")
}

// A part is a run of letters or a run of digits.
fn begins_part(parts: [Text], byte: u8, is_parted: Bool) -> Bool {
  previous = parts.last()?.bytes.last() else return true
  if byte.is_digit() { is_parted or not previous.is_digit() } else { previous.is_digit() }
}

// A number's digits, without any zeros at the start. Two that have the same may be one job, as
// "24-0451" and "No. 24 0451" may, though their keys differ.
pub fn job_digits(number: Str) -> Text {
  var digits = ""
  for byte in number.bytes {
    if byte is '1'..='9' or (byte == '0' and not digits.is_empty()) { digits.push(byte) }
  }

  digits
}

// The code of a refusal that asks whether hers is such a job.
pub const similar_job_code = "similar_job"

// The code of a refusal to give a second job one number.
pub const existing_job_code = "existing_job"

// "Unit 12" and "unit-12" are one truck.
pub fn truck_key(truck: Str) -> Text { text_search.fold(truck).replace(" ", "").replace("-", "") }
