# Notes

## Open questions
- **Should a repair keep its date when its first report is taken back?** Today it's dated by the earliest report that's left, and a job that nobody opened begins then too. So the desk can put it after a job that came in between, and ask about that one. Keeping the first date would suit a report that named the wrong cause, but would backdate the real job after a mistyped number.
- **Should 4471/2 and 4471/3 be one visit while 4471 is only open or closed, or is recorded with no truck?** Today they aren't, so the desk asks whether 4471/2 held.

## Rules that always hold
Who may do what:
- Nobody sees or changes anything without signing in, and nobody gets an account without an invitation.
- A mechanic reads the whole book, adds and edits symptoms and causes, opens and reopens jobs, ticks off checks, adds notes and records repairs.
- Only a foreman renames a cause while a report names it or a cause that's merged into it, or a symptom while a report names one of its causes. Struck and overruled reports count, and ones that were taken back don't.
- Only a foreman merges causes, strikes a repair, settles a disagreement, or retires a symptom or a cause. A foreman can also undo each of those, do all that a mechanic does, and invite or disable mechanics.
- An admin can do all that a foreman does, and gives out the roles.
- Nobody reports a repair in someone else's name, or changes or takes back someone else's report.
- Nobody changes to a name that another account has, or is invited under one, whether that account is active, invited or disabled. An admin who's added at a start is called "Admin" even so.
- No symptom, cause or account is given a name that has nothing but spaces and characters that can't be seen. One that's already saved stays, and can be renamed or otherwise edited.
- A mechanic's private ticks, on a symptom's own list, are her own. Nobody else sees or changes them, not even a foreman, and they're never copied to a job.
- Nobody opens or closes a job, ticks on one or writes a note in another's name, and only its maker or a foreman removes a job's tick.
- Only its opener or a foreman corrects a job's number, truck or symptom, or closes it, and only while it's open.

The order of the checks:
- Causes are ranked by confirmed repairs plus one, divided by checking minutes. A tie goes to the quicker check.
- A cause never comes after one that's no quicker to check and has been the answer less often.

Jobs:
- A job number belongs to one job, which is open, closed or recorded, and only a recorded one counts. A job is recorded just while it has a report.
- A job's ticks and notes only change while it's open. Finishing, closing, reopening, merging and separating lose none of them.
- A job that was opened is never erased, and a note is never changed.
- Changing a job's symptom changes no count, and loses no note.
- A job's progress counts only causes on its present symptom's list.
- The desk never says that a truck came back as a job that began before the one it asks about.

Repairs:
- A job number counts once, however many people report it.
- A new number that has another job's digits makes no job until the mechanic says that it's a different job.
- A job's reports stay in the order that they came in, and one that a foreman has ruled on stays for good.
- A struck repair doesn't count, and reporting its job again doesn't bring it back.
- A job counts for the cause that its last ruling names, or else its first report, or for the one that cause is merged into.
- A repair's truck comes from a report of the cause that stands, whenever one gives a truck.
- No merge or separation loses or doubles a repair.
- Merging a cause and at once separating it leaves every list's order, counts and duplicates as they were.
- A symptom, a cause or a foreman's ruling is never erased.

## Other rules
- Job numbers are compared without case, spaces, leading zeros or punctuation, except that punctuation between two numbers keeps them apart. So "j 04471" is J-4471, but 4471/2 isn't 44712. One needs a digit, has up to 30 characters, and has only unaccented letters, digits, spaces and `- / . # _`.
- If a new number has the same digits in the same order as a job's number as the book shows it, ignoring all else and zeros at the start, nothing is saved until she answers. That holds for open, closed and struck jobs too, and under any symptom. She's shown the latest five, by when each was opened or else recorded. She picks one, or says that hers is different. A report is added to the job that she picks, and if she was opening or correcting a job, she's led to it and nothing is saved.
- She's asked again if another such job comes in before she says that hers is different. If the job that she picks has been taken back meanwhile, her number is treated as if she had just sent it.
- A job counts once in the whole book, so a second fault on one job card is recorded under a number of its own, such as 4471/2.
- If a job's reports disagree, the first stands until a foreman picks one.
- A repair's truck comes from the earliest report that gives one and names the cause that stands, which is the last ruling's or else the first report's. If there's no such report, it's the first truck that any report gave. Merging and separating don't change it. The log, the histories, the marks and the desk all follow it. If the reports gave different trucks, compared as trucks are, the repair's page shows each one's.
- A check takes from 1 to 1,440 whole minutes. If two causes have the same repairs and minutes, the older is first.
- Two symptoms can't have the same name, and nor can two causes of one symptom. Case doesn't count, and nor do extra spaces or characters that can't be seen. ' ‘ ’ are taken for one character, and likewise " “ ”, and likewise - – —. A name is shown as it was typed.
- Accounts' names are compared in the same way. Twins of any kind that are already saved stay, and can be edited or renamed, but neither can respell the name while the other has it.
- A mechanic's edit is refused whole if it changes a name that only a foreman may, even just in case or spacing. Her form says so beforehand. Only a report stops her renaming a cause, and a job's tick doesn't.
- A mechanic has one set of private ticks for each symptom. They last until she records a repair from that symptom's own list, even of an open job, or starts afresh, and 12 hours after she last made one, the list warns that they may be from another truck. So one new tick ends the warning. Ticks never change the order.
- A foreman can load five example symptoms into an empty book. They come with no repairs.
- A mechanic can take back her own report, unless a foreman has ruled on it. A job with no ruling then counts for the earliest report that's left, or if there's none, leaves the book unless someone opened it. One that was opened is open again, even if it had been closed.
- A foreman has to give a reason for a strike, and can only count a job for a cause that someone reported for it. A later report of another cause goes back to the foreman, even if the job is struck.
- Only causes of one symptom can be merged, and symptoms can't be.
- In a merge, the cause that's kept keeps its own name, minutes and instructions, and shows the duplicate's under them. A tick on either rules it out, and a late report of the duplicate counts for it.
- A separated cause brings back the causes that came with it, to any depth and still merged into it, and all the repairs that named it or them, late ones too. Any merged cause can be separated by itself, and then no longer follows the one that it came with. A merge that was saved before the book kept track of this counts as made straight into the cause that it's with.
- A retired symptom or cause leaves its list and takes no new reports. Its repairs stay in the log, and count again if it's brought back. A retired symptom takes no new jobs. Those that it has are marked, and can still be worked on, corrected, closed and reopened. A job's tick on a retired cause is kept and shown, but isn't part of its progress.
- A job is opened under a symptom, with a number and a truck. A number that any job has is refused, and she's led to that job. A correction is checked in the same way against every other job, and frees the old number. If its number is taken, her form stays, with a link to that job.
- A correction can move a job to any symptom that isn't retired, and if any part of it is refused, none is saved. A new symptom clears all of the job's ticks for good, even those on retired causes, so it takes a foreman if any is a colleague's. The form says both beforehand. The job keeps its opener, its opening time, its notes and its place among the open jobs. A cause or a report that someone was typing at the time is saved under the old symptom.
- The first screen lists the open jobs, oldest first, below the search, and hides them while that has more than spaces in it. A closed one is found by opening its number, or in its truck's history.
- Ticking what a job has already ruled out changes nothing. A mechanic's unticking removes her own ticks on that cause and on those merged with it, and a foreman's removes everyone's. After a separation, each tick is with the cause that it was made on.
- A note isn't blank, and has up to 4,000 characters, as a report's has. Closing a job takes a reason of up to 500, as a strike does, which is shown until the job is reopened or recorded.
- Any accepted report finishes an open or closed job, even under another symptom. The repair has the job's number as it was opened or corrected, and any report of it that gives no truck takes the job's. If the repair has another truck, the job is that truck's for as long as the repair is. The repair's page says so if the cause that it now counts for had been ruled out.
- A job's page shows its truck's latest five other jobs, later ones too, by when each was opened or else recorded. A cause is marked if it's the answer of one of that truck's repairs, struck or not, that was recorded before the job was opened, by no more than 30 days. The mark names the one that was recorded last. A truck that's only hyphens has no history, as it has no comebacks.
- If the whole of a search of the log is a truck's name, compared as trucks are, it finds all of that truck's repairs, as well as those that have its words or its job number. The status filter still applies, and a search that's only hyphens names no truck.
- A truck's visits go in the order that its jobs began, which is when each was opened or else recorded, and the desk shows those dates.
- The foreman's desk asks whether a repair held if the truck's next recorded job for the same symptom began no more than 30 days after that repair was recorded, or began before it was. It waits until a repair that's disputed is decided, and strikes nothing by itself.
- A truck's jobs 4471, 4471/2 and 4471/3 are one visit, in whatever order they're recorded. Until its 4471 is recorded for that truck, the others are separate jobs, as 2027/2 and 2027/3 would be.
- Only "It held" or a strike answers that question, so a repair that's brought back is asked about again. So is one that held, if another job becomes its truck's next. "It held" is a ruling, but it doesn't decide a disagreement.
- The desk also lists causes of one symptom whose names share most of their words, until a foreman merges them or says that they're different. Separating two says that too. A cause that's like several older ones is put beside one at a time, the oldest first.
