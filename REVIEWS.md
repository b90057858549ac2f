# Reviews

## 2027-01-09, of commit 4dd05a6
I found four bugs, all in what's said about a truck's jobs. I found none in the ranking, the counts, merging or who may do what.

**What I tried.** On the built server: a stranger, eight spellings of one number at once, a repeat across a kill, a data file cut short, odd and longest text, and 60,000 repairs over 500 causes. Their order matched exact fractions before and after a restart, and no query took over 60 ms. On the page: lost, late and repeated calls, an outage, a double click, abandoned and stale forms, odd addresses for the log, a phone's screen, and the gaps below.

Each case starts from a new book, where "Black smoke" has "Blocked filter", "Split hose" and "Worn turbo". Ann and Bo are mechanics, and Fay is a foreman.

### Bugs, worst first
**1. The desk misses a truck that came back within 30 days, if the second repair is recorded after them.**
- Input: J-1 is recorded for the hose on Unit 12. After 25 days, J-2 is opened for Unit 12 under "Black smoke". Six days later it's finished with the turbo.
- Right: the desk asks whether J-1 held. NOTES.md says that it does "if the same truck has another job for the same symptom within 30 days", and J-2's own page marks the hose with J-1.
- Seen: it doesn't ask while J-2 is open, and afterwards it says "Nothing is waiting for you." J-1 goes on counting.

**2. The desk can have two visits backwards, and offer to strike the wrong repair.**
- Input: J-1 is opened for Unit 12 on March 1, and left open. On March 11, J-2 is opened for that truck and symptom, and finished with the turbo. On March 12, J-1 is finished with the hose.
- Right: J-1 was the first visit, so the truck didn't come back after J-2. J-2's own page dates J-1 March 1.
- Seen: "Did the first repair hold?", with "First: Worn turbo, job J-2", "Then: Split hose, job J-1" and a button "Strike J-2". Nobody is asked about J-1.

**3. An overruled report's truck stays on the job for good, and is given the other report's cause.**
- Input: Bo mistypes his number, and records J-100 for the hose on Unit 99. Ann records the real J-100, for the turbo on Unit 12. Fay presses "Count it as Worn turbo". Each truck then has another job opened under "Black smoke", and recorded.
- Right: the turbo was Unit 12's answer. Nobody reported it for Unit 99.
- Seen: J-100 is "Worn turbo" on "Unit 99". That truck's new job marks the turbo as "This truck's answer", and the desk asks whether J-100 held because Unit 99 came back. Unit 12 has no history, mark or comeback. The repair's page doesn't show that the reports' trucks differ, and after the ruling Bo can't take his back.
- It's the same if Ann had opened J-100 for Unit 12. NOTES.md allows that "until the report is taken back", but now it never can be.

**4. One visit's faults are called a comeback while its main job is open or closed.**
- Input: 4471 is opened for Unit 12. 4471/2 is recorded for the hose on that truck, and an hour later 4471/3 for the filter.
- Right: no question. NOTES.md makes them one visit unless 4471 isn't in the book.
- Seen: the desk has 4471/2 coming back as 4471/3, also after 4471 is closed. The question goes once 4471 is recorded with its truck. If it's recorded with none, as the form allows, the question stays.

### For the owner to decide
I saw each of these. Most are named in README.md or NOTES.md.
- **An opener can't change her job's symptom once a colleague has ticked on it.** The ticket gave that "for the same people" who correct its number. This is the open question in NOTES.md.
- **One job can count twice with no question,** as 4471 and 4471/1, or as 24-451 and "24 0451".
- **"Unit 07" isn't "Unit 7",** so a truck that comes back under the other spelling never reaches the desk.
- **A rename changes what a colleague ruled out.** Bo ticked the filter on a job, Ann renamed it "Cracked head", and the job said that Bo had ruled that out. She also changed its minutes from 5 to 1,440, and the old wording and minutes aren't kept.
- **One new private tick ends the warning about old ones.** Yesterday's tick on the filter then passes for today's, so that check is skipped on another truck.
- **A report that was begun before a job's symptom changed finishes the job under the old symptom,** and its form gives no warning.
- **Any mechanic can erase the reason for a foreman's closing.** Bo reported a job that Fay had closed and took that back, which left it open.
- **A job under a retired symptom still offers "This was it",** which is refused only after she has filled in the form.
- **A merged cause's name can't be searched for.** After "Boost leak P0299" is merged into the hose, "P0299" gives "Nothing matches. Try fewer words, or add the symptom.", and the log doesn't find its repairs by that name.
- **A name can look like a colleague's, or like nothing.** Beside "ann", Bo could be "аnn" with a Cyrillic а, or just a U+200E. A symptom or a cause can be named just U+200B.
- **"Carry on" cards stay above a search's results.** On a phone, four of them leave room for little more than the first result's title.

## 2027-01-09, of commit b79ed2d
This looked where the review above didn't, and doesn't repeat what that found. The code is the same. I found three more bugs, and none of them loses or doubles a repair.

**What I tried.** Accounts: inviting a member again, an expired or disabled invitation, demoting and disabling someone whose page is open, and a session that ends in the middle of a form on a shared tablet. The page: reloads in a form, ticks that race a report, and decisions whose job changes meanwhile. In Chromium: double taps on the desk, ten tabs at once, odd minutes, the log's search, and a book of 300 symptoms and 300 open jobs. A release: plain HTTP under a local name, a kill while a note is being typed, a second server on one folder, and a folder that's linked or missing. I couldn't try a backup, since this toolchain doesn't write out/backup.

The cases start as those above do.

### Bugs, worst first
**1. Taking back a job's first report gives the repair a later date, and the desk then offers to strike the wrong one.**
- Input: on March 1, Ann records J-1 for the hose on Unit 12. On March 3, J-2 is opened for that truck and symptom, and recorded for the turbo. On March 4, Bo reports that J-1 was the filter. Ann agrees, and takes hers back.
- Right: J-1 has been recorded since March 1, and never left the book. The desk asks whether it held, and J-2's page marks the filter with it.
- Seen: "First: Worn turbo, job J-2, Mar 3", "Then: Blocked filter, job J-1, Mar 4" and a button "Strike J-2". Nobody is asked about J-1, and J-2's page loses its mark.
- This ends as bug 2 above does, but here nobody opened J-1, and the jobs were recorded in the right order.

**2. One symptom gets in twice if its apostrophe is typed on another keyboard.**
- Input: Ann adds "Won't start". Bo adds "Won’t start", with the curly apostrophe that an iPhone types.
- Right: Bo's is refused. NOTES.md says that two symptoms can't have the same name, and the search takes these two for the same words.
- Seen: both are in the book, with no warning and nothing on the desk. Symptoms can't be merged, so the repairs that each collects stay apart for good. It also happens with the example "Cranks but won't start", and with accounts named "O'Neil" and "O’Neil".

**3. Searching the log for a truck leaves out some of its repairs.**
- Input: J-1 is recorded for "Unit 12", and J-2 for "unit-12". Fay searches Repairs for "unit-12".
- Right: both. README.md says that trucks are compared without case, spaces or hyphens, and the desk has these two as one truck that came back.
- Seen: only J-2. A search for "unit12" misses both spellings.

### For the owner to decide
I saw each of these.
- **Three more ways that a truck comes back and the desk doesn't ask:**
  - Its second job is closed, as with "Smoke is back. Sent to the dealer".
  - Its second job is 4471R, 20 days after 4471, though the mechanic said that it's a different job. NOTES.md only names numbers such as 4471/2 as one visit, and those aren't asked about after 20 days either.
  - J-2 was a mistake, so Fay struck it and said that J-1 held. The truck really came back five days later, as J-3.
- **A comeback leaves the desk unanswered** once 1,000 repairs follow its first job, as README.md says.
- **The desk offers a strike for trucks that didn't come back.** Any two with the truck "n/a" or "?" are one, and so are 1-12 and 11-2. J-4471 also comes back as its own second fault, if that's typed 4471/2.
- **Striking a mistyped number spoils the real job.** Bo recorded J-100 by mistake, and Fay struck it. The real J-100 then can't be opened. If it has the same cause, its report doesn't count and doesn't reach the desk.
- **Two trucks under one number go unnoticed if the cause is the same.** The form's warning doesn't name the first truck, and the second repair isn't counted or put to the foreman.
- **A report follows a rename that its mechanic didn't see.** Ann's phone lost its signal for a few seconds, in which Bo renamed the turbo "Cracked head". Her form said "Worn turbo", and her report counted for "Cracked head".
- **The search doesn't read a cause's instructions.** With the examples, "refractometer" finds nothing, and nor would a fault code that's written there.
- **Bo can't take off his tick once its cause is retired,** so the opener needs a foreman to change that job's symptom.
