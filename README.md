# What to Check First

This is a fault book for a truck workshop. Mechanics list the possible causes of each symptom, and record which one it turned out to be after each repair. The book ranks the causes by (confirmed repairs + 1) ÷ minutes to check, so quick, common ones come first.

A mechanic ticks off what she has ruled out, either in private or on a job that she opens for the next shift. A job also has notes, and shows what else its truck has been in for. A foreman merges duplicate causes and strikes repairs that didn't hold. The foreman's desk gathers reports that disagree, trucks that came back, and causes that look alike. NOTES.md has the rules.

## Try it
You need Stet, and Node 22.15 or later. Start the server in this folder:

    ADMIN_EMAIL=you@example.com ADMIN_PASSWORD=a-long-password stet run --watch

1. Open http://127.0.0.1:8081, and sign in with that address and password.
2. Press **Start with five common symptoms**, and open **Low power and black smoke**. "Blocked air filter" is first, since it takes 5 minutes to check and "Split boost hose" takes 10.
3. Press **This was it** on the hose, enter the job number `J-1`, and press **Record repair**. Both now score 0.20, and the filter stays first because a tie goes to the quicker check.
4. Do the same with `J-2`. The hose now scores 0.30, and moves to the top.

The book is saved in data/. Invite your colleagues under **People**, which is the only way to get an account. Invitations go by mail, which `stet run` prints instead of sending. Admins give out the roles, and can demote or disable each other.

## Limits
Numbers, trucks and names:
- A mechanic is asked whether 4471 is the book's J-4471, because their digits are the same. Numbers whose digits differ aren't matched, so 4471/1 counts as well as 4471, with no question.
- A struck job's number stays taken. A later report of a job's own cause doesn't reach the desk, even if the job is struck or the truck differs.
- Trucks are compared without case, accents, spaces or hyphens, and in no other way. So "Unit 07" isn't "Unit 7", while 1-12 and 11-2 are one truck, and so is every "n/a".
- Names are compared without case, extra spaces or unseen characters, and with ‘ ’ “ ” – — taken for plain quotes and hyphens. Other spellings, such as "Wont start", and look-alike letters from other alphabets make different names.
- The book's search reads neither instructions nor a merged cause's name.
- A cause's old wording and minutes aren't kept, and a tick doesn't stop a rename. So a rename can make a colleague seem to have ruled out something else.

Jobs:
- A mechanic can't change her job's symptom while it has a colleague's tick, since that would remove it. A foreman can.
- There's no list of closed jobs. One is found by opening its number, or in its truck's history.
- Reporting a closed job and taking that back loses the reason for its closing.

Trucks that came back:
- The desk only asks whether a repair held once the truck's next job has been recorded, and only while that repair is among the latest 1,000. After that the question goes with no notice, and the repair goes on counting.
- A repair is dated by its earliest report that's left. So taking back the first can move a job that nobody opened to later among its truck's visits, and the desk may then ask about the job that came in between.
- Jobs 4471, 4471/2 and 4471/3 are one visit, but only while 4471 is recorded for that truck. Otherwise the desk takes 4471/2 to have come back as 4471/3, as it would 2027/2 and 2027/3.
- Once a repair has held against one later job, it isn't asked about again while that job is its truck's next, even if that one is struck.

## What's proved
The proofs cover the server's calls that return, and not the page. They trust Stet's store, and most suppose that the book was consistent before the call. Every change is proved to keep it so, and a release checks every row before it starts on a book that wasn't saved under its rules. An admin counts as a foreman throughout.

**The order is right.** The list that the server sends has each of the symptom's causes once, apart from those that are merged or retired. They come with their saved minutes and true counts, and are ranked by the rule above.

**A job counts once.**
- A number has at most one job and one repair. The repair counts for the cause that its last ruling or else its first report names, following any merge, unless it's struck.
- A job's first report adds one to that cause, and a later report changes no count. Taking back a report, striking a repair or counting it for another cause changes only what that one job adds.
- A new number with another job's digits makes no job until the mechanic says that it's different.
- Merging and separating neither lose nor double a repair, and separating at once leaves every cause and repair as it was.

**Nobody oversteps.** These hold for every change, including any kind that's added later.
- Only a foreman rules on a repair, merges, separates or retires, or renames a cause or a symptom that has a report.
- Nobody reports, rules, opens or closes a job, ticks or writes a note in another's name. Nobody changes another's report or private ticks, and only its maker or a foreman removes a job's tick.
- Only its opener or a foreman corrects or closes a job, and only while it's open. Anyone's report can still finish it under another truck or symptom.
- No symptom, cause, opened job, ruling or note is erased, nor is a report that has been ruled on, and no report gets ahead of an earlier one.
- Nothing is given a name that can't be seen, and no account is given another's, apart from the "Admin" that a start adds. That "Admin" and the examples' names can be seen is checked each time that they're used.

**A job's work is kept.** Its ticks and notes only change while it's open, and never in a merge or a separation. Opening, correcting, closing or reopening it changes no count. A new symptom clears its ticks and no other job's, and its card counts only the causes on its present list.

**Trucks aren't mixed up.** A repair's truck comes from a report of the cause that stands, if one gives a truck. The desk never says that a truck came back as a job that began earlier. Which repairs it asks about is only tested.

**Private ticks are private.** They can only be read as their mechanic, and asking for her ticks on a list gets the same reply whatever her colleagues have ticked in private.

**Fair requests aren't refused.** For those who may take each action, the proofs say exactly when it's accepted. That covers recording or taking back a report, striking, choosing a cause, merging and separating, and opening, ticking on, closing or reopening a job.

## What's only tested
Everything else is only tested, including:
- Which spellings are the same job number, digits, truck or name, and which characters can be seen. The proofs above take these as given, and suppose that later ids are higher.
- That two symptoms, or two causes of one symptom, aren't given the same name.
- That strangers are refused, who may invite or disable whom, and that no other reply gives away private ticks.
- That what was sent is saved as it was sent, and when a correction or "It held" is accepted.
- The rest of the desk, a truck's history and its marks, the log, the list of open jobs and the whole page.

Long random runs compare the server with two plain models, one of the lists and one of the jobs. Other tests try stale screens, people acting at once, lost replies and crashes. The scripts in test/ run the built server with 12,000 repairs and 1,000 open jobs, and start it on books that earlier releases saved.

## Working on it
    stet prove              # proves the claims
    stet test --scripts     # runs the tests, and then the built server
    stet accept             # records the stored types, after they change
    stet release            # writes the server, with the page in it, to out/

- src/ is the server. Start with state.stet, repair.stet and job.stet for the data, and rules.stet, access.stet and names.stet for what's allowed. Most other files have one feature. The .tests files go by subject, and share the helpers in workshop.tests and forms.tests.
- share/ has what both sides use, such as the ranking and the job numbers.
- site/ is the page, which starts in site/src/app.stet.

The page uses Stet's look, data table, dialogs, menus, toasts and tooltips. It leaves out the combobox, since the search filters cards in place, a merge picks from a handful of causes, and if two people change a job's symptom at once, the combobox shows the other's choice by its id. People, the open jobs and a truck's history are plain lists, since they have nothing for a data table to sort.

## Putting it online
Stet's pages are experimental.

For a hosting service, run `stet release --verify --target x86_64-linux-gnu` and then `stet deploy docker`, which adds a Dockerfile and out/backup. Ship everything in out/, and give it these settings. `stet doc DEPLOY BACKUPS` has the rest.
- HOST=0.0.0.0 serves other machines, and PORT is 8080 by default. HOSTS lists the names that people call it by, separated by commas, such as notes.example.com or a router's nas.lan or nas.fritz.box. The server refuses any other, apart from an address or a local name such as localhost.
- STET_BEHIND_PROXY=https says that a proxy in front of it handles TLS. With no proxy, as on a local network, set it to `none`. Passwords and cookies then travel unencrypted.
- DATA is the folder that it saves in, which has to be on a disk that lasts. After the first start, set DATA_THERE=1, so that it won't start empty if that disk is missing. Back it up with `out/backup --from FOLDER --to NEW_FOLDER`, and never with cp.
- ADMIN_EMAIL and ADMIN_PASSWORD add an admin, who's called "Admin". Use an address that's yours, since its mail can reset the password. If no admin can sign in, a new address adds another.
- SMTP is the mail relay's HOST:PORT, and SMTP_LOGIN is user:password@HOST if it needs a login. MAIL_FROM is the sender's address, and SITE_URL is where a mail's links lead.
