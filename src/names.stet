// The names of symptoms, causes and accounts: which can be seen, which are the same, and so which
// may be given.
import calls
import unicode
import ./access
import ./state { Cause, State }

// What a name is for, by its id.
pub type Bearer = account(id: Text) | symptom(id: Text) | cause(id: Text, symptom_id: Text)

// Refuses a name that can't be seen, or is taken. Such names that are already saved can stay, so
// this is only for one that's new or changed.
pub fn check_new(db: State, name: Str, bearer: Bearer) {
  claim if succeeds { can_be_seen(name) }

  if not can_be_seen(name) { fail refusal(bearer, "Enter a name that can be seen.") }
  clash = match bearer {
    :account(id) => account_clash(db, name, id)
    :symptom(id) => symptom_clash(db, name, id)
    :cause(id, symptom_id) => cause_clash(db, name, id, symptom_id)
  }

  if clash is some(message) { fail refusal(bearer, message) }
}

fn refusal(bearer: Bearer, message: Str) -> calls.CallError {
  calls.invalid(message, field: if bearer is :account(_) { none } else { "title" })
}

// ## Which names are taken

// Reports are shown by name, so nobody may take another's.
fn account_clash(db: State, name: Str, user_id: Str) -> Text? {
  if is_another_accounts(db, name, user_id) { "Another account has that name." } else { none }
}

pub fn is_another_accounts(db: State, name: Str, user_id: Str) -> Bool {
  claim result == any id: Text {
    id != user_id and db.names.row(id) is some(other) and plain_name(other) == plain_name(name)
  }

  wanted = plain_name(name)
  db.names.all().to_list().any(((id, other)) => id != user_id and plain_name(other) == wanted)
}

// Two entries for one symptom would each learn from only half of its repairs.
fn symptom_clash(db: State, name: Str, id: Str) -> Text? {
  wanted = plain_name(name)
  for row in db.symptoms.all() {
    other = row.value()
    if row.key() == id or plain_name(other.details.title) != wanted { continue }
    whereabouts = if other.is_retired { ", but has been retired" } else { "" }
    return "That symptom is already in the book{whereabouts}."
  }

  none
}

fn cause_clash(db: State, name: Str, id: Str, symptom_id: Str) -> Text? {
  wanted = plain_name(name)
  for row in db.causes.all_with_key(it => it.symptom, symptom_id) {
    other = row.value()
    if row.key() == id or plain_name(other.details.title) != wanted { continue }
    return "That cause is already on this list{whereabouts_of(db, other)}."
  }

  none
}

fn whereabouts_of(db: State, cause: Cause) -> Text {
  if cause.is_retired { return ", but has been retired" }
  kept_id = cause.merged_into else return ""
  ", merged into “{access.cause(db, kept_id).details.title}”"
}

// ## How a name reads

// Names are compared in this form. It's the same for two that differ only in case, in what a page
// doesn't draw, or in which keyboard typed their punctuation.
fn plain_name(name: Str) -> Text {
  var drawn = ""
  for char in name.chars {
    if not unicode.is_default_ignorable(char) { drawn.push_char(plain_mark(char)) }
  }

  unicode.name_key(unicode.words(drawn).join(" "))
}

table plain_mark(char: Char) -> Char {
  '‘' or '’' => '\''
  '“' or '”' => '"'
  '–' or '—' => '-'
  else       => char
}

// Whether a page would draw any of this name. The names' types don't ask, since blank ones that are
// already saved have to be read.
pub fn can_be_seen(name: Str) -> Bool { plain_name(name).chars.any(char => has_ink(char)) }

// U+2800 is a braille cell with no dots.
fn has_ink(char: Char) -> Bool {
  char is not ' ' | '\u{2800}' and unicode.category(char) is not :control | :format
}
