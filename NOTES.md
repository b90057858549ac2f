# Notes

## Rules that always hold
Who may do what:
- Nobody sees or changes anything without signing in, and nobody gets an account without an invitation.
- A mechanic reads the whole book, adds and edits symptoms and causes, opens and reopens jobs, ticks off checks, adds notes and records repairs.
- Only a foreman merges causes, strikes a repair, settles a disagreement, or retires a symptom or a cause. A foreman can also undo each of those, do all that a mechanic does, and invite or disable mechanics. An admin can do all that a foreman does, and gives out the roles.
- Only a foreman renames a cause while a report names it or a cause that's merged into it, or a symptom while a report names one of its causes. Struck and overruled reports count, and ones that were taken back don't.
- Only its opener or a foreman corrects a job's number, truck or symptom, or closes it, and only while it's open.
- Nobody reports a repair, opens or closes a job, ticks on one or writes a note in another's name. Nobody changes or takes back someone else's report, and only its maker or a foreman removes a job's tick.
- A mechanic's private ticks, on a symptom's own list, are her own. Nobody else sees or changes them, not even a foreman, and they're never copied to a job.

Names:
- A new name can be seen, so it has more than spaces and unseen characters. It also isn't taken: by another symptom, by another cause of its symptom, or by another account, whether that's active, invited or disabled. An admin who's added at a start is called "Admin" even so.
- Blank names and twins that are already saved stay, and can be renamed or otherwise edited, but neither twin can respell the name while the other has it.

The order of the checks:
- Causes are ranked by confirmed repairs plus one, divided by checking minutes. A tie goes to the quicker check, and then to the older cause.
- A cause never comes after one that's no quicker to check and has been the answer less often.

Jobs:
- A job number belongs to one job, which is open, closed or recorded. It's recorded just while it has a report, and only then counts. It counts once in the whole book, however many people report it.
- A new number that has another job's digits makes no job until the mechanic says that it's a different job.
- A job's ticks and notes only change while it's open. Finishing, closing, reopening, merging and separating lose none of them.
- Changing a job's symptom changes no count, and loses no note. Its progress counts only causes on its present symptom's list.
- The desk never says that a truck came back as a job that began before the one it asks about.

Repairs:
- A job's reports stay in the order that they came in, and one that a foreman has ruled on stays for good.
- The cause that stands for a job is the one that its last ruling names, or else its first report. The job counts for that cause, or for the one that it's merged into.
- A struck repair doesn't count, and reporting its job again doesn't bring it back.
- A repair's truck comes from the earliest report that gives one and names the cause that stands, or else it's the first truck that any report gave. The log, the histories, the marks and the desk all go by that truck, even if the job was opened for another.
- No merge or separation loses or doubles a repair. Merging a cause and at once separating it leaves every list's order, counts and duplicates as they were.
- A symptom, a cause, an opened job or a foreman's ruling is never erased, and a note is never changed.

## Other rules
Symptoms and causes:
- A name is shown as it was typed, and a check takes from 1 to 1,440 whole minutes.
- A mechanic's edit is refused whole if it changes a name that only a foreman may, even just in case or spacing. Her form says so beforehand.
- Only causes of one symptom can be merged, and symptoms can't be. The cause that's kept keeps its own name, minutes and instructions, and shows the duplicate's under them. A tick on either rules it out, and a late report of the duplicate counts for it.
- A separated cause brings back the causes that came with it, to any depth and still merged into it, and all the repairs that named it or them, late ones too. Each tick is then with the cause that it was made on. Any merged cause can be separated by itself, and then no longer follows the one that it came with. A merge that was saved before the book kept track of this counts as made straight into the cause that it's with.
- A retired symptom or cause leaves its list and takes no new reports. Its repairs stay in the log, and count again if it's brought back. A retired symptom takes no new jobs. Those that it has are marked, and can still be worked on, corrected, closed and reopened. A job's tick on a retired cause is kept and shown.
- The five examples can only be loaded by a foreman, into an empty book. They come with no repairs.

Job numbers:
- A number needs a digit, has up to 30 characters, and has only unaccented letters, digits, spaces and `- / . # _`. Numbers are compared without case, spaces, leading zeros or punctuation, except that punctuation between two numbers keeps them apart. So "j 04471" is J-4471, but 4471/2, which is how a second fault on one job card is recorded, isn't 44712.
- A mechanic is asked about a new number if it has the same digits in the same order as any job's number as the book shows it, ignoring all else and zeros at the start. She's shown the five such jobs that began last, and picks one or says that hers is different. A report is added to the job that she picks, and if she was opening or correcting a job, she's led to it and nothing is saved. She's asked again if another such job comes in before she says that hers is different. If the job that she picks has been taken back meanwhile, her number is treated as if she had just sent it.
- Opening a job under a number that any job has is refused, and she's led to that job. A correction to such a number is refused too, and her form stays, with a link to that job. A correction frees the old number.

Open jobs and ticks:
- The first screen lists the open jobs, oldest first, below the search, and hides them while that has more than spaces in it.
- A correction can move a job to any symptom that isn't retired, and if any part of it is refused, none is saved. A new symptom clears all of the job's ticks for good, even those on retired causes, and the form says so beforehand. A cause or a report that someone was typing at the time is saved under the old symptom.
- Ticking what a job has already ruled out changes nothing. A mechanic's unticking removes her own ticks on that cause and on those merged with it, and a foreman's removes everyone's.
- A mechanic has one set of private ticks for each symptom. They last until she records a repair from that symptom's own list, even of an open job, or starts afresh. The list warns that they may be from another truck once she has made none for 12 hours. Ticks never change the order.
- A note isn't blank, and has up to 4,000 characters, as a report's has. Closing a job takes a reason of up to 500, which is shown until the job is reopened or recorded.

Reports and rulings:
- Any accepted report finishes an open or closed job, even under another symptom. The repair has the job's number as it was opened or corrected, and a report that gives no truck takes the job's.
- A repair's page says so if the cause that it now counts for had been ruled out. It shows each report's truck if they gave different trucks.
- A mechanic can take back her own report, unless a foreman has ruled on it. A job with no report left leaves the book, unless someone opened it. It's then open again, even if it had been closed.
- A strike takes a reason of up to 500 characters, and a foreman can only count a job for a cause that someone reported for it. A later report of another cause goes back to the foreman, even if the job is struck.
- If the whole of a search of the log is a truck's name, it finds all of that truck's repairs, as well as those that have its words or its job number. The status filter still applies.

A truck's visits:
- A job begins when it's opened, or else when it's recorded. A truck's visits go in that order, and its history and the desk show those dates. A name that's only hyphens is no truck, so it has no history, comebacks or search.
- A job's page shows its truck's latest five other jobs, later ones too. A cause is marked if it's the answer of one of that truck's repairs, struck or not, that was recorded before the job was opened, by no more than 30 days. The mark names the one that was recorded last.
- The desk asks whether a repair held if the truck's next recorded job for the same symptom, on another visit, began before that repair was recorded or up to 30 days after. It waits until a disputed repair is decided, and strikes nothing by itself. Only a strike or "It held" answers it, so it asks again if the repair is brought back, or if another job becomes its truck's next. "It held" is a ruling, but it doesn't decide a disagreement.

Possible duplicates:
- The desk lists causes of one symptom whose names share most of their words, until a foreman merges them or says that they're different. Separating two says that too. A cause that's like several older ones is put beside one at a time, the oldest first.
