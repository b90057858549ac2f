# What to Check First

A truck workshop's fault book. Each symptom lists its possible causes, ranked by (confirmed repairs + 1) ÷ minutes to check, with a tie going to the quicker check. A mechanic ticks off what she has ruled out, and records what it turned out to be, so the list learns from every job.

To leave her work for the next shift, she opens a job under the symptom, with its number and truck. Open jobs are on the first screen, below the search. A job's page has everyone's ticks and notes and the truck's other jobs, and marks the causes that were its answer in the 30 days before. Its opener or a foreman can correct its number, its truck or its symptom, and a new symptom clears its ticks. Recording the repair finishes the job, or it can be closed without one. Ticks on a symptom's own list stay private.

A foreman merges duplicate causes and strikes repairs that didn't hold, and can undo either. The foreman's desk gathers reports that disagree, trucks that came back, and causes that look like duplicates. NOTES.md has the rules.

## Limits
Numbers, trucks and names:
- A mechanic is asked whether 4471 is the book's J-4471, because their digits are the same. Numbers whose digits differ aren't matched, so 4471/1 counts as well as 4471, with no question.
- A struck job's number stays taken. A later report of a job's own cause doesn't reach the desk, even if the job is struck or the truck differs.
- Trucks are compared without case, accents, spaces or hyphens, and in no other way. So "Unit 07" isn't "Unit 7", while 1-12 and 11-2 are one truck, and so is every "n/a".
- Names are compared without case, extra spaces or unseen characters, and with ‘ ’ “ ” – — taken for plain quotes and hyphens. Other spellings, such as "Wont start", and look-alike letters from other alphabets make different names.
- The book's search reads neither instructions nor a merged cause's name.
- A cause's old wording and minutes aren't kept, and a tick doesn't stop a rename. So a rename can make a colleague seem to have ruled out something else.

Jobs:
- A mechanic can't change her job's symptom while it has a colleague's tick, since that would remove it. A foreman can.
- There's no list of closed jobs. One is found by opening its number, or in its truck's history.
- Reporting a closed job and taking that back loses the reason for its closing.

Trucks that came back:
- The desk only asks whether a repair held once the truck's next job has been recorded, and only while that repair is among the latest 1,000. After that the question goes with no notice, and the repair goes on counting.
- A repair is dated by its earliest report that's left. So taking back the first can move a job that nobody opened to later among its truck's visits, and the desk may then ask about the job that came in between.
- Jobs 4471, 4471/2 and 4471/3 are one visit, but only while 4471 is recorded for that truck. Otherwise the desk takes 4471/2 to have come back as 4471/3, as it would 2027/2 and 2027/3.
- Once a repair has held against one later job, it isn't asked about again while that job is its truck's next, even if that one is struck.

## Starting it
It's written in Stet, and its tests and `stet run --watch` need Node 22.15 or later.

    ADMIN_EMAIL=you@example.com ADMIN_PASSWORD=a-long-password stet run --watch

Sign in at http://127.0.0.1:8081, start the book or load its five examples, and invite the others under People. Nobody joins without an invitation, which goes by mail, and `stet run` prints the mail. Admins give out the roles, and can demote or disable each other.

    stet prove              # proves the claims
    stet test --scripts     # runs the tests, and then the built server
    stet accept             # records the stored types, after they change
    stet release            # writes the server, with the page in it, to out/

## What's proved
The proofs are about the server, and not the page. They take the word of Stet's store for what it does with rows, and cover calls that return. Where they speak of the same job number, the same digits or the same name, deciding which spellings are the same is only tested, and so is deciding which characters can be seen. An admin counts as a foreman throughout.

These hold for every change to the book, including any kind that's added later.

Who may do what:
- Only a foreman strikes or rules on a repair, merges or separates causes, or retires something.
- Only a foreman renames a cause that a report names, a cause that such a one is merged into, or their symptom.
- Nobody adds, changes or removes someone else's report, or changes someone else's private ticks.
- Nobody opens or closes a job, ticks on it or writes a note in another's name. Only its maker or a foreman removes a job's tick, and nobody changes or removes a note.
- Only its opener or a foreman corrects a job's number, truck or symptom or closes it, and only while it's open. This doesn't cover reports: anyone's report can finish the job under another truck or symptom.
- No account is given a name that another has, though twins that are already saved can stay. The one exception is a foreman's account that's naming itself for the first time, which is there for the "Admin" that a start adds.
- No account, symptom or cause is given a name that can't be seen, though one that's already saved can stay. For "Admin" and the examples' names, that's checked each time that they're used.

Jobs:
- No job is opened with another's number, or corrected to it, and a number has at most one repair.
- An opened job is never erased, and keeps its opener and time. It's recorded just while it has a repair, and only repairs are counted.
- A job's ticks and notes only change while it's open. Finishing, closing, reopening, merging and separating leave them as they are.
- A job's tick is only made on a cause of its symptom, and a job whose symptom changes has no ticks left.

Repairs and causes:
- Each repair counts for the cause that its last ruling names, or else its first report, or for the one that cause is merged into.
- No report gets ahead of an earlier one, and one that has been ruled on stays as it is. A mechanic can't change a repair's cause, or whether it's struck, except by taking back its first report while that's her own and there's no ruling.
- A ruling is in its foreman's own name, and covers just the reports that are there. It names a reported cause, or the one that already stood.
- No symptom, cause or ruling is erased, though a symptom or a cause may be edited, and its old wording and minutes aren't kept.
- A merge or a separation adds no repair and removes none, and changes only which cause one counts for.
- The book stays consistent. A merged cause is with an unmerged cause of the same symptom, and so are the duplicates that it brought along. No cause's symptom or report's cause is missing.

The list that the server sends for a symptom:
- It has each of that symptom's causes once, apart from those that are merged or retired, and no other.
- Each comes with its saved minutes, and with the number of repairs that count for it and aren't struck. A repair is struck just when its last ruling is a strike.
- It's ranked by (confirmed repairs + 1) ÷ minutes, with a tie going to the quicker check. None comes after one that's worse in repairs or minutes and no better in the other. Of two that are equal in both, the one with the lower id is first.

What each action does, and just when it's accepted from someone who may take it:
- **Recording a repair** adds one to its cause if the job has no repair yet, and otherwise changes no count. It's accepted if the cause, or the one that it's merged into, is on the list of a symptom that isn't retired, and the mechanic needn't be asked about her number.
- **The question about a number** is only asked if it's new and has the digits of a job in the book, whether open, closed or recorded. Such a number makes no new job unless she says that it's different. If she picks one of those jobs, her report is taken as that job's.
- **"This was it" on a job's page** records a repair under that job's number, with no question, and changes nobody's private ticks.
- **Opening a job** changes no count, tick or note, and nor does closing or reopening one. It's accepted under a symptom that isn't retired, if no job has the number, she hasn't picked another job as hers, and she needn't be asked. **Closing** is accepted for an open job, and **reopening** for any that isn't recorded.
- **Correcting a job** changes no count, note, private tick or other job, and nothing at all if it's refused. If the symptom stays, so do the ticks. A new symptom can't be a retired one, and it clears all of that job's ticks and no other's. When a correction is accepted is only tested.
- **Ticking on a job** changes nothing but jobs' ticks. It's accepted if the job is open and the cause is its symptom's. A tick leaves the cause ruled out, and changes nothing if it already was. That a new tick leaves the other ticks alone is only tested. Unticking removes just her own ticks on that cause and those merged with it, or everyone's if she's a foreman.
- **Taking back a report** changes a count only if it was the job's first. The job then goes to the second report's cause, or stops counting if there's none. It's accepted if the report is her own and hasn't been ruled on.
- **A strike** makes the job count for nothing, and **"Count it as"** makes it count once, for the chosen cause or the one that it's merged into. Both are accepted if the job's cause, reports and rulings are as the foreman saw them. The chosen cause also has to be one that someone reported.
- **Saying that a repair held** changes no count. When it's accepted is only tested.
- **A merge** gives all of the duplicate's repairs to the cause that's kept, and remembers which duplicates it brought along. It's accepted for two different causes on the list of one symptom that isn't retired, if they read as the foreman saw them.
- **A separation** gives a cause back just the duplicates that it brought along, and the repairs that were put down to it or them, and the two counts add up as before. It's accepted for any cause in the book.

Merging a cause and at once separating it leaves every cause and every repair as it was.

A repair's truck is that of the earliest report that gives one and names the cause that stands, or else the first that any report gave. So it doesn't depend on what's merged. That's the truck in its summary, which the log, its page and the desk show. That the histories, the marks and the desk find it under that truck is only tested.

The desk never says that a truck came back as a job that began before the one it asks about. That goes by the ids of their openings, or else of their earliest reports that are left, and takes the store's word that a later id is higher. Which repairs it asks about, and the dates that it shows, are only tested.

An open job's card counts just the causes on its present symptom's list, and those of them that the job has ruled out. The progress on a job's own page is only tested.

Private ticks can only be read as the mechanic who made them, and asking for her ticks on a list gets the same reply whatever her colleagues have ticked in private.

## What's checked at run time
The proofs are about changes, and some suppose that the book was consistent before. So a release that starts on rows which weren't saved under these rules tests every row for that, and doesn't start if one fails. The rules for every change are also tested at each save, except that consistency is only partly tested there, on the rows that changed.

## What's only tested
Everything else is. That includes:
- That all spellings of a job number are taken for one number, and different numbers aren't. The tests draw spellings by the rule in NOTES.md, and compare every text of up to five characters from a small alphabet with a plain version.
- Which digits a number has, that she's shown the latest five jobs that have them, and that "different" is accepted just when she was shown those.
- That an older cause has a lower id.
- That a second report of a job is saved, that a disagreement or a comeback reaches the foreman, and which cause each of her buttons rules for.
- That a mechanic can still rename what has no report and edit everything else, and that her form says which.
- That a stranger is refused by every export but those for joining, signing in and resetting a password, and who may invite or disable whom.
- What stays merged into what through a series of merges and separations.
- Which jobs are listed as open, their order and next checks, a truck's history and its marks, and what a job's or a repair's page shows of the ticks and notes.
- That a job's number, truck, symptom, ticks and notes are saved as they were sent, with the time, that a report with no truck takes its job's, and that a job whose reports are all taken back is open, and not closed.
- How private ticks follow a merge and when they're cleared, and that no other reply gives away a colleague's.
- Which names count as the same, which can be seen, and that a free name is accepted for an account.
- That symptoms and a symptom's causes have different names, the book's cards, the log, the desk and the whole page.

Long random runs compare the book with a plain model, over two symptoms, with ticks, comebacks, retiring, edited minutes, refusals and restarts. More do the same for jobs, with three people over some months, and with overruled trucks and the desk. Drawn books of overlapping jobs try the desk's order and its 30 days, and drawn spellings try names and the log's search for a truck. Other tests try stale screens, people acting at once, lost replies and crashes. test/large_book.py runs the built server with 12,000 repairs and 1,000 open jobs, and test/book_with_old_merges.py, test/book_before_jobs.py and test/book_with_twins.py start it on books that earlier releases saved.

## Where things are
- src/ is the server. Start with state.stet, repair.stet and job.stet for the data, and rules.stet and access.stet for what's allowed. Most other files have one feature's exports, with its scenes in the .tests file beside it.
- share/ has the ranking and the job numbers, which both sides use.
- site/ is the page, which starts in site/src/app.stet.

The page uses Stet's look, data table, dialogs, menus, toasts and tooltips. It leaves out the combobox, since the search filters cards in place and a merge picks from a handful of causes. A job's symptom is picked in a plain select, because if two people change it at once, the combobox shows the other's choice by its id and not its name. People is the starter's list, with no columns for a data table to sort. The open jobs and a truck's history are lists too, since their order is fixed.

## Putting it online
Stet's pages are experimental.

For a hosting service, run `stet release --verify --target x86_64-linux-gnu` and then `stet deploy docker`, which adds a Dockerfile and out/backup. Ship everything in out/, and give it these settings. `stet doc DEPLOY BACKUPS` has the rest.
- HOST=0.0.0.0 serves other machines, and PORT is 8080 by default. HOSTS lists the names that people call it by, separated by commas, such as notes.example.com or a router's nas.lan or nas.fritz.box. The server refuses any other, apart from an address or a local name such as localhost.
- STET_BEHIND_PROXY=https says that a proxy in front of it handles TLS. With no proxy, as on a local network, set it to `none`. Passwords and cookies then travel unencrypted.
- DATA is the folder that it saves in, which has to be on a disk that lasts. After the first start, set DATA_THERE=1, so that it won't start empty if that disk is missing. Back it up with `out/backup --from FOLDER --to NEW_FOLDER`, and never with cp.
- ADMIN_EMAIL and ADMIN_PASSWORD add an admin, who's called "Admin". Use an address that's yours, since its mail can reset the password. If no admin can sign in, a new address adds another.
- SMTP is the mail relay's HOST:PORT, and SMTP_LOGIN is user:password@HOST if it needs a login. MAIL_FROM is the sender's address, and SITE_URL is where a mail's links lead.
