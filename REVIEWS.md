# Reviews

## 2027-01-09, of commit 4dd05a6
I found four bugs, all in what's said about a truck's jobs. I found none in the ranking, the counts, merging or who may do what.

**What I tried.** On the built server: a stranger, eight spellings of one number at once, a repeat across a kill, a data file cut short, odd and longest text, and 60,000 repairs over 500 causes. Their order matched exact fractions before and after a restart, and no query took over 60 ms. On the page: lost, late and repeated calls, an outage, a double click, abandoned and stale forms, odd addresses for the log, a phone's screen, and the gaps below.

Each case starts from a new book, where "Black smoke" has "Blocked filter", "Split hose" and "Worn turbo". Ann and Bo are mechanics, and Fay is a foreman.

### Bugs, worst first
**1. The desk misses a truck that came back within 30 days, if the second repair is recorded after them.**
- Input: J-1 is recorded for the hose on Unit 12. After 25 days, J-2 is opened for Unit 12 under "Black smoke". Six days later it's finished with the turbo.
- Right: the desk asks whether J-1 held. NOTES.md says that it does "if the same truck has another job for the same symptom within 30 days", and J-2's own page marks the hose with J-1.
- Seen: it doesn't ask while J-2 is open, and afterwards it says "Nothing is waiting for you." J-1 goes on counting.

**2. The desk can have two visits backwards, and offer to strike the wrong repair.**
- Input: J-1 is opened for Unit 12 on March 1, and left open. On March 11, J-2 is opened for that truck and symptom, and finished with the turbo. On March 12, J-1 is finished with the hose.
- Right: J-1 was the first visit, so the truck didn't come back after J-2. J-2's own page dates J-1 March 1.
- Seen: "Did the first repair hold?", with "First: Worn turbo, job J-2", "Then: Split hose, job J-1" and a button "Strike J-2". Nobody is asked about J-1.

**3. An overruled report's truck stays on the job for good, and is given the other report's cause.**
- Input: Bo mistypes his number, and records J-100 for the hose on Unit 99. Ann records the real J-100, for the turbo on Unit 12. Fay presses "Count it as Worn turbo". Each truck then has another job opened under "Black smoke", and recorded.
- Right: the turbo was Unit 12's answer. Nobody reported it for Unit 99.
- Seen: J-100 is "Worn turbo" on "Unit 99". That truck's new job marks the turbo as "This truck's answer", and the desk asks whether J-100 held because Unit 99 came back. Unit 12 has no history, mark or comeback. The repair's page doesn't show that the reports' trucks differ, and after the ruling Bo can't take his back.
- It's the same if Ann had opened J-100 for Unit 12. NOTES.md allows that "until the report is taken back", but now it never can be.

**4. One visit's faults are called a comeback while its main job is open or closed.**
- Input: 4471 is opened for Unit 12. 4471/2 is recorded for the hose on that truck, and an hour later 4471/3 for the filter.
- Right: no question. NOTES.md makes them one visit unless 4471 isn't in the book.
- Seen: the desk has 4471/2 coming back as 4471/3, also after 4471 is closed. The question goes once 4471 is recorded with its truck. If it's recorded with none, as the form allows, the question stays.

### For the owner to decide
I saw each of these. Most are named in README.md or NOTES.md.
- **An opener can't change her job's symptom once a colleague has ticked on it.** The ticket gave that "for the same people" who correct its number. This is the open question in NOTES.md.
- **One job can count twice with no question,** as 4471 and 4471/1, or as 24-451 and "24 0451".
- **"Unit 07" isn't "Unit 7",** so a truck that comes back under the other spelling never reaches the desk.
- **A rename changes what a colleague ruled out.** Bo ticked the filter on a job, Ann renamed it "Cracked head", and the job said that Bo had ruled that out. She also changed its minutes from 5 to 1,440, and the old wording and minutes aren't kept.
- **One new private tick ends the warning about old ones.** Yesterday's tick on the filter then passes for today's, so that check is skipped on another truck.
- **A report that was begun before a job's symptom changed finishes the job under the old symptom,** and its form gives no warning.
- **Any mechanic can erase the reason for a foreman's closing.** Bo reported a job that Fay had closed and took that back, which left it open.
- **A job under a retired symptom still offers "This was it",** which is refused only after she has filled in the form.
- **A merged cause's name can't be searched for.** After "Boost leak P0299" is merged into the hose, "P0299" gives "Nothing matches. Try fewer words, or add the symptom.", and the log doesn't find its repairs by that name.
- **A name can look like a colleague's, or like nothing.** Beside "ann", Bo could be "аnn" with a Cyrillic а, or just a U+200E. A symptom or a cause can be named just U+200B.
- **"Carry on" cards stay above a search's results.** On a phone, four of them leave room for little more than the first result's title.
