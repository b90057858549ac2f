# What to Check First

A truck workshop's fault book. Each symptom lists its possible causes, ranked by (confirmed repairs + 1) ÷ minutes to check, with a tie going to the quicker check. A mechanic ticks off what she has ruled out, and records what it turned out to be, so the list learns from every job.

A foreman merges duplicate causes and strikes repairs that didn't hold, and can undo either. The foreman's desk gathers reports that disagree, trucks that came back, and causes that look like duplicates. NOTES.md has the rules and the open questions.

## Starting it
It's written in Stet, and its tests and `stet run --watch` need Node 22.15 or later.

    ADMIN_EMAIL=you@example.com ADMIN_PASSWORD=a-long-password stet run --watch

Sign in at http://127.0.0.1:8081, start the book or load its five examples, and invite the others under People. Nobody joins without an invitation, which goes by mail, and `stet run` prints the mail. Admins give out the roles, and can demote or disable each other.

    stet prove              # proves the claims
    stet test --scripts     # runs the tests, and then the built server
    stet accept             # records the stored types, after they change
    stet release            # writes the server, with the page in it, to out/

## What's proved
For every mutation, including any that's added later:
- Only a foreman or an admin strikes or rules on a repair, merges or separates causes, or retires something.
- Nobody adds, changes or removes someone else's report, or changes someone else's ticks.
- No symptom, cause or ruling is erased.
- A repair is saved under its job number's key, so each key has one repair. That different spellings of a number get the same key is only tested.
- A merge or a separation adds no repair and removes none, and changes only which cause one counts for.

For the function that does the job:
- The ranking has every cause that it's given, in the order of the rule above. None comes after one that's worse in repairs or minutes and no better in the other.
- Filing a report of a new job adds one repair to its cause and none to any other. One for a job that's already in the book changes no count.
- The step of a merge that moves repairs gives all of the duplicate's to the cause that's kept, and leaves every other alone.
- Ticks can only be read as the mechanic who made them.

Three more rules are checked at every save, but aren't proved: a repair counts for the cause that was named, none is left with a merged cause, and a merge leads to an unmerged cause of the same symptom.

## What's only tested
Everything else is, including the page, telling whether a repair is struck, counting the repairs that are handed to the ranking, which repairs a separation gives back, and the desk's suggestions. The tests compare the book with a plain model over long random runs, and try stale screens, people acting at once, lost replies and crashes. test/large_book.py runs the built server with 12,000 repairs.

## Where things are
- src/ is the server. Start with state.stet and repair.stet for the data, and rules.stet and access.stet for what's allowed. Most other files have one feature's exports, with its scenes in the .tests file beside it.
- share/ has the ranking and the job numbers, which both sides use.
- site/ is the page, which starts in site/src/app.stet.

The page uses Stet's look, data table, dialogs, menus, toasts and tooltips. It leaves out the combobox, since the search filters cards in place and a merge picks from a handful of causes. People is the starter's list, with no columns for a data table to sort.

## Putting it online
Stet's pages are experimental.

For a hosting service, run `stet release --verify --target x86_64-linux-gnu` and then `stet deploy docker`, which adds a Dockerfile and out/backup. Ship everything in out/, and give it these settings. `stet doc DEPLOY BACKUPS` has the rest.
- HOST=0.0.0.0 serves other machines, and PORT is 8080 by default. HOSTS lists the names that people call it by, separated by commas, such as notes.example.com or a router's nas.lan or nas.fritz.box. The server refuses any other, apart from an address or a local name such as localhost.
- STET_BEHIND_PROXY=https says that a proxy in front of it handles TLS. With no proxy, as on a local network, set it to `none`. Passwords and cookies then travel unencrypted.
- DATA is the folder that it saves in, which has to be on a disk that lasts. After the first start, set DATA_THERE=1, so that it won't start empty if that disk is missing. Back it up with `out/backup --from FOLDER --to NEW_FOLDER`, and never with cp.
- ADMIN_EMAIL and ADMIN_PASSWORD add an admin. Use an address that's yours, since its mail can reset the password. If no admin can sign in, a new address adds another.
- SMTP is the mail relay's HOST:PORT, and SMTP_LOGIN is user:password@HOST if it needs a login. MAIL_FROM is the sender's address, and SITE_URL is where a mail's links lead.
