import calls { Edit }
import random
import tasks
import test_tabs { css }
import server/scenarios
import ./account { UserName, signed_in }
import ./causes
import ./main { play }
import ./people { invited }
import ./repair_log
import ./retiring
import ./state { CauseDetails, SymptomDetails, Title }
import ./symptoms
import ./workshop {
  add_cause, add_smoke, add_symptom, foreman, mechanic, merge_causes, record, tally,
}

with scenarios

// ## Symptoms and causes

test "a symptom is only in the book once, however it's typed" with test_tabs {
  play(() => {
    ann = mechanic("ann")
    (_, leak) = (add_symptom(ann, "White smoke"), add_symptom(ann, "Leak"))
    tab = ann.open_tab("/")
    tab.click("Add a symptom")
    tab.type("Symptom", " white SMOKE")
    tab.type("System", "Engine")
    tab.click("Add to the book")
    expect tab.is_visible("That symptom is already in the book.")

    was = SymptomDetails { title: "Leak", system: :engine }
    renaming = Edit.of(was, SymptomDetails { ..was, title: "White smoke" })
    expect ann.send(Server.symptoms.update(leak, renaming)) fails e and e.kind is :invalid
  })
}

test "a second space between its words doesn't make a new symptom" {
  play(() => {
    ann = mechanic("ann")
    _ = add_symptom(ann, "Black smoke")
    expect add_symptom(ann, "Black  smoke") fails e
      and e.message == "That symptom is already in the book."
  })
}

test "a phone's apostrophes, quotes and dashes don't make a new symptom or cause" with test_tabs {
  play(() => {
    (ann, bo) = (mechanic("ann"), mechanic("bo"))
    smoke = add_smoke(ann)
    _ = add_symptom(ann, "Won’t start")
    expect ann.open_tab("/").texts(css(".symptoms h2")) == ["Black smoke", "Won’t start"]

    was = SymptomDetails { title: "Black smoke", system: :engine }
    renaming = Edit.of(was, SymptomDetails { ..was, title: "won't start" })
    expect add_symptom(bo, "won't start") fails e and e.message.contains("already in")
    expect bo.send(Server.symptoms.update(smoke.id, renaming)) fails e
      and e.message.contains("already in")
    expect add_symptom(bo, "Wont start") succeeds

    _ = add_cause(ann, smoke.id, `2" pipe - split`, 5)
    expect add_cause(bo, smoke.id, "2” pipe – split", 5) fails e
      and e.message.contains("already on")
  })
}

// Keyboards type these for one another.
const mark_families: List<Text> = ["'‘’", `"“”`, "-–—"]

test "two names that differ in one mark are the same just if it's of one family" {
  marks = "'‘’\"“”-–—,._`´′−аa".chars.list()
  (a, b) = (marks[each(0..marks.size)], marks[each(0..marks.size)])
  expect (plain_name("2{a}x{a}") == plain_name("2{b}x{a}"))
    == (a == b or mark_families.any(it => it.contains("{a}") and it.contains("{b}")))
}

// Changes a title only in ways that a reader can't see, in case, or as another keyboard would.
fn respelled(title: Str, edit dice: random.Rng) -> Title {
  gaps = [" ", "  ", "\u{a0}", " \t", "\n", "\u{202f}", " \u{200b} "]
  unseen = ["", "", "", "", "\u{ad}", "\u{200b}", "\u{200e}", "\u{feff}"]
  var spelling = " ".repeat(dice.below(2))
  for char in title.chars {
    spelling += if char == ' ' {
      gaps[dice.below(gaps.size)]
    } else if mark_families.first_where(it => it.contains("{char}")) is some(family) {
      "{family.chars.list()[dice.below(3)]}"
    } else {
      ["{char}", unicode.upper("{char}")][dice.below(2)]
    }

    spelling += unseen[dice.below(unseen.size)]
  }

  Title.of(spelling) else never
}

test "no symptom or cause is given a name that reads like another's, but each may respell its own" {
  play(() => {
    ann = mechanic("ann")
    smoke = add_smoke(ann)
    leak = add_symptom(ann, "Leak")
    held_symptom: Title = `Won't start - "click"`
    held_cause: Title = `Driver's 2" hose - split`
    _ = (add_symptom(ann, held_symptom), add_cause(ann, smoke.id, held_cause, 5))
    var dice = random.new(1)
    var own_symptom = SymptomDetails { title: "Leak", system: :engine }
    var own_cause = CauseDetails { title: "Worn turbo", minutes: 30 }
    for _ in 0..30 {
      symptom = SymptomDetails { ..own_symptom, title: respelled(held_symptom, edit dice) }
      expect ann.send(Server.symptoms.add(symptom)) fails e and e.message.contains("already in")
      expect ann.send(Server.symptoms.update(leak, Edit.of(own_symptom, symptom))) fails e
        and e.message.contains("already in")

      cause = CauseDetails { ..own_cause, title: respelled(held_cause, edit dice) }
      expect ann.send(Server.causes.add(smoke.id, cause)) fails e
        and e.message.contains("already on")
      expect ann.send(Server.causes.update(smoke.turbo, Edit.of(own_cause, cause))) fails e
        and e.message.contains("already on")

      new_symptom = SymptomDetails {
        ..own_symptom,
        title: respelled("Leak - driver's side", edit dice),
      }

      own_symptom = ann.send(Server.symptoms.update(leak, Edit.of(own_symptom, new_symptom)))
      new_cause = CauseDetails { ..own_cause, title: respelled("Worn turbo", edit dice) }
      own_cause = ann.send(Server.causes.update(smoke.turbo, Edit.of(own_cause, new_cause)))
    }

    // A difference that a reader can see still counts.
    _ = (add_cause(ann, smoke.id, "Pin 1 2", 5), add_cause(ann, smoke.id, "Pin 12", 5))
  })
}

test "a cause can't be renamed to another on its list, but can to one on another list" {
  play(() => {
    ann = mechanic("ann")
    smoke = add_smoke(ann)
    _ = add_cause(ann, add_symptom(ann, "Leak"), "Seal", 5)
    was = CauseDetails { title: "Worn turbo", minutes: 30 }
    clash = Edit.of(was, CauseDetails { ..was, title: "split HOSE" })
    expect ann.send(Server.causes.update(smoke.turbo, clash)) fails e
      and e.message == "That cause is already on this list."

    title: Title = if each(true, false) { "WORN TURBO" } else { "Seal" }
    _ = ann.send(Server.causes.update(smoke.turbo, Edit.of(was, CauseDetails { ..was, title })))
    expect tally(ann, smoke.id) == "Blocked filter 0, Split hose 0, {title} 0"
  })
}

test "a retired symptom and a merged cause keep their names, and the refusal says where they are" {
  play(() => {
    (ann, bo, fay) = (mechanic("ann"), mechanic("bo"), foreman("fay"))
    smoke = add_smoke(ann)
    fay.send(Server.retiring.set_symptom(add_symptom(ann, "Won't start"), true))
    expect add_symptom(bo, "WON’T START") fails e
      and e.message == "That symptom is already in the book, but has been retired."

    merge_causes(fay, add_cause(ann, smoke.id, "Driver's pipe", 20), smoke.hose)
    expect add_cause(bo, smoke.id, "driver’s pipe", 20) fails e
      and e.message == "That cause is already on this list, merged into “Split hose”."
  })
}

// ## Accounts

test "a mechanic can't report under a colleague's name" {
  play(() => {
    (ann, bo) = (mechanic("ann"), mechanic("bo"))
    _ = bo.post_call(Server.account.rename(Edit.of("bo", "ann")))
    _ = record(bo, add_smoke(ann).hose, "1")
    expect ann.send(Server.repair_log.one("1")).summary.mechanics == "bo"
  })
}

test "a curly apostrophe doesn't make a colleague's name a free one" {
  play(() => {
    (ann, bo, fay) = (mechanic("ann"), mechanic("bo"), foreman("fay"))
    _ = ann.send(Server.account.rename(Edit.of("ann", "O'Neil")))
    expect bo.send(Server.account.rename(Edit.of("bo", "O’Neil"))) fails e and is_taken(e)
    expect fay.send(Server.people.invite("O’Neil", "cy@example.com", :mechanic)) fails e
      and is_taken(e)
  })
}

test "the forms refuse another account's name, even a disabled one's, and send no mail"
    with test_tabs {
  play(() => {
    (admin, (ann, ann_id), bo) = (signed_in("admin"), invited("ann"), mechanic("bo"))
    _ = ann.send(Server.account.rename(Edit.of("ann", "Ann")))
    is_disabled = each(false, true)
    admin.send(Server.people.set_disabled(ann_id, is_disabled))

    tab = bo.open_tab("/account")
    tab.type("Your name, as it's shown on repairs", " ann ")
    tab.click("Save name")
    expect tab.is_visible("Another account has that name.")
    expect bo.send(Server.account.me()).name == "bo"

    (office, since) = (admin.open_tab("/people"), scenarios.checkpoint())
    office.type("Their name", "ANN")
    office.type("Their email", "cy@example.com")
    office.click("Invite")
    expect office.is_visible("Another account has that name.")
    scenarios.wait(1m)
    expect since.outgoing_calls("MAIL").is_empty() and office.count(css(".list li")) == 3

    if not is_disabled {
      expect ann.send(Server.account.rename(Edit.of("Ann", "ANN"))) == "ANN"
    }
  })
}

test "someone who hasn't accepted can be invited again, and frees their name if that's withdrawn" {
  play(() => {
    admin = signed_in("admin")
    for _ in 0..2 {
      admin.send(Server.people.invite("Cy", "cy@example.com", :mechanic))
    }

    cy = admin.send(Server.people.list()).first_where(it => it.name == "Cy") else never
    admin.send(Server.people.withdraw(cy.id))
    expect admin.send(Server.account.rename(Edit.of("Admin", "Cy"))) == "Cy"
  })
}

test "two mechanics take one name at the same moment, and only one gets it" {
  play(() => {
    own: List<UserName> = ["ann", "bo"]
    crew = own.map(name => mechanic(name))
    simulate(only: [], () => {
      statuses = tasks.map_index(
        2,
        i => crew[i].post_call(Server.account.rename(Edit.of(own[i], "Cy"))).status(),
      )
      expect statuses.sorted() == [200, 400]
    })
  })
}

test "the server starts though the admin whom it adds has another's name" {
  play(() => {
    scenarios.kill()
    scenarios.start(["ADMIN_EMAIL=new@example.com"])
    new = signed_in("new")
    expect new.send(Server.people.list()).map(it => copy it.name) == ["Admin", "Admin"]
    expect new.send(Server.account.rename(Edit.of("Admin", "Admin"))) == "Admin"
    expect new.send(Server.account.rename(Edit.of("Admin", "Priya"))) == "Priya"
  })
}

fn respelled_name(name: Str, edit dice: random.Rng) -> UserName {
  UserName.of(respelled(name, edit dice)) else never
}

fn is_taken(refusal: calls.CallError) -> Bool {
  refusal.kind is :invalid and refusal.message == "Another account has that name."
}

test "nobody is given a name that reads like another's, but each may respell their own" (
  seed: u64,
) {
  play(() => {
    (admin, (ann, _), bo) = (signed_in("admin"), invited("ann"), mechanic("bo"))
    admin.send(Server.people.set_disabled(invited("cy").1, true))
    admin.send(Server.people.invite(`Di-Jo "Mo"`, "di@example.com", :mechanic))

    var dice = random.new(seed), own: UserName = "ann"
    for _ in 0..3 {
      own = ann.send(Server.account.rename(Edit.of(own, respelled_name("Ann O'Lee", edit dice))))
      admin.send(
        Server.people.invite(respelled_name(`Di-Jo "Mo"`, edit dice), "di@example.com", :mechanic)
      )
      for held in ["Ann O'Lee", "cy", `Di-Jo "Mo"`, "Admin"] {
        name = respelled_name(held, edit dice)
        expect bo.send(Server.account.rename(Edit.of("bo", name))) fails e and is_taken(e)
        expect admin.send(Server.people.invite(name, "ed@example.com", :mechanic)) fails e
          and is_taken(e)
      }
    }

    expect admin.send(Server.people.list()).size == 5
  })
}

// ## Names that can't be seen

fn is_blank(refusal: calls.CallError) -> Bool {
  refusal.kind is :invalid and refusal.message == "Enter a name that can be seen."
}

test "a symptom, a cause, an account or an invitation can't be named with what can't be seen" {
  play(() => {
    (bo, fay) = (mechanic("bo"), foreman("fay"))
    smoke = add_smoke(bo)
    title: Title = if each(true, false) { "\u{200b}" } else { "\u{200e}" }
    expect add_symptom(bo, title) fails e and is_blank(e)
    expect add_cause(bo, smoke.id, title, 5) fails e and is_blank(e)

    // An account's name of just U+200B is refused by its type, before any call.
    expect UserName.of("\u{200b}") is none
    name: UserName = "\u{200e}"
    expect bo.send(Server.account.rename(Edit.of("bo", name))) fails e and is_blank(e)
    expect fay.send(Server.people.invite(name, "cy@example.com", :mechanic)) fails e and is_blank(e)
  })
}

// Spaces, joiners, marks of direction, fillers, a selector, a tag and some control characters.
const inkless: Text =
  " \t\n\u{a0}\u{2003}\u{3000}\u{ad}\u{200b}\u{200d}\u{200e}\u{202e}\u{2060}\u{feff}"
    + "\u{115f}\u{3164}\u{2800}\u{fe0f}\u{e0041}\u{fff9}\u{1}\u{7f}\u{9f}"

fn drawn_blank(edit dice: random.Rng) -> Text {
  chars = inkless.chars.list()
  List.filled_by(dice.below(4), _ => "{chars[dice.below(chars.size)]}").join("")
}

test "no mix of spaces and unseen characters is a new name, until one that's seen is added" (
  seed: u64,
) {
  play(() => {
    fay = foreman("fay")
    smoke = add_smoke(fay)
    var dice = random.new(seed)
    symptom = SymptomDetails { title: "Black smoke", system: :engine }
    cause = CauseDetails { title: "Split hose", minutes: 10 }
    for seen in ["a", "7", "?", "é", "車", "🚚"] {
      blank = drawn_blank(edit dice) + drawn_blank(edit dice)
      if Title.of(blank) is some(title) {
        expect add_symptom(fay, title) fails e and is_blank(e)
        expect add_cause(fay, smoke.id, title, 5) fails e and is_blank(e)
        expect fay.send(Server.symptoms.update(smoke.id, Edit.of(symptom, SymptomDetails {
          ..symptom,
          title,
        }))) fails e and is_blank(e)

        expect fay.send(Server.causes.update(smoke.hose, Edit.of(cause, CauseDetails {
          ..cause,
          title,
        }))) fails e and is_blank(e)
      }

      if UserName.of(blank) is some(name) {
        expect fay.send(Server.account.rename(Edit.of("fay", name))) fails e and is_blank(e)
        expect fay.send(Server.people.invite(name, "cy@example.com", :mechanic)) fails e
          and is_blank(e)
      }

      expect add_symptom(fay, Title.of("{blank}{seen}{drawn_blank(edit dice)}") else never) succeeds
    }
  })
}

test "the form says why a name that shows as nothing wasn't saved" with test_tabs {
  play(() => {
    ann = mechanic("ann")
    tab = ann.open_tab("/")
    tab.click("Add a symptom")
    tab.type("Symptom", "\u{200b}")
    tab.type("System", "Engine")
    tab.click("Add to the book")
    expect tab.is_visible("Enter a name that can be seen.")
    expect ann.send(Server.symptoms.list()).is_empty()
  })
}

test "someone who may not rename a cause is told that, and not what's wrong with the name" {
  play(() => {
    (ann, bo, fay) = (mechanic("ann"), mechanic("bo"), foreman("fay"))
    turbo = add_smoke(ann).turbo
    _ = record(ann, turbo, "J-1", "Unit 12")
    was = CauseDetails { title: "Worn turbo", minutes: 30 }
    change = Edit.of(was, CauseDetails { ..was, title: "\u{200b}" })
    expect bo.send(Server.causes.update(turbo, change)) fails e
      and e.message == "Nothing was saved. Only a foreman can rename a cause that has reports."
    expect fay.send(Server.causes.update(turbo, change)) fails e and is_blank(e)
  })
}
