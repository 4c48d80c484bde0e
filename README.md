# Tax Notes Still Standing

A tax consultant's advice library, which marks a note as unsafe when a ruling behind it is overturned, and notices when its support returns.

- **Assistants** enter rulings, each with its rank, its starting date and the earlier ones that it sets aside. They see what an entry will change before they save it.
- **Clients** choose a date and see whether each note is current, awaiting review or unsafe, with the reason and a timeline. They're warned about the notes that they've starred.
- **The consultant** writes and publishes the notes, and has a list of those whose support has ended or returned. A restored note isn't shown as current until she approves it.

NOTES.md has the rules, and the questions that the brief left open.

## Starting it

    ADMIN_EMAIL=you@example.com ADMIN_PASSWORD=a-long-password stet run --watch

Open http://127.0.0.1:8081 and sign in with those, as the consultant. An empty library offers a made-up example to try. Invite assistants under People, and let clients create their own accounts. `stet run` prints the mail that it would send. It needs Node 22.15 or later, as the tests do.

    stet prove                # proves the claims
    stet test --scripts       # runs the tests, and tries the built server

Start reading at src/standing.stet, which works out what stands, and src/advice.stet, which decides what a client is told. src/rules.stet has the rules for saved data, and src/access.stet says who may see and do what. The screens are in site/src/.

## What's proved, and what's only tested

**Proved, for any rulings and any date:**
- A ruling stands exactly when it has started, isn't struck out, and isn't set aside by a later one, of its own rank or higher, that stands. The order of the ranks is only tested.
- Nothing that's done to lower-ranked rulings makes any difference to a higher one, even through a chain of others.
- A note's verdict is "current" exactly when all its rulings stand and that day is approved. Loading the rows for that, and drawing the answer, are only tested.
- A note counts as needing review whenever it has a supported day that isn't approved, or has lost one since its last review. That it then appears on the list, and that other notes don't, is only tested.

**Proved, for every mutation:**
- Only the consultant can approve a day, or publish, reword or withdraw a note, or change a draft.
- Only the office changes rulings, and none is deleted.
- The history is never rewritten, or written in another's name.
- Nobody changes another person's stars.

It's also proved that a saved draft can only be opened for a consultant, a line of the history for the office, and someone's stars for that person. Their ids and owners aren't covered, and nor is where their text goes next, so that no reply gives them away is only tested.

**Checked on every change,** which isn't saved if one is broken:
- A note is only approved for days on which it's supported. Given that, it's proved that no change to the rulings makes a note current on a day when it wasn't.
- A ruling only sets aside earlier ones, no citation is there twice, and each change to a ruling is in the history.
- A published note rests on at least one ruling, and on none that isn't in the library.

**Only tested:** everything on the page, including its sentences, counts and timelines. So are the preview of an entry, the refusal of a review from a screen that's out of date, signing in, and what happens in a race, a crash or a lost reply. The built server is tried with 2,000 rulings and 400 notes. Each query works out the whole library afresh, so it isn't meant for a great many more.

## Ready-made parts
The page uses Stet's look, data_table, combobox's MultiSelect, dialog, menus, toasts, tooltips, avatar and icons. It leaves these:
- tree_view, since one ruling can set aside several, so a dispute isn't a tree, and its dates matter most. Stet has no part for a timeline.
- diff_view, since a correction is nearly always to a rank, a date or a link, which a sentence says better.
- tabs, since the verdicts above the library are counts that filter one list, and usually none is chosen.
- relative_time, since the history is a record, and needs the exact time in India.

## Putting it online
Stet's pages are experimental, and `stet doc KNOWN.pages` lists their known bugs.

For a hosting service, run `stet release --verify --target x86_64-linux-gnu` and then `stet deploy docker`, which adds a Dockerfile and out/backup. Ship everything in out/, and give it these settings. `stet doc DEPLOY BACKUPS` has the rest.
- HOST=0.0.0.0 serves other machines, and PORT is 8080 by default. HOSTS lists the names that people call it by, separated by commas, such as notes.example.com or a router's nas.lan or nas.fritz.box. The server refuses any other, apart from an address or a local name such as localhost.
- STET_BEHIND_PROXY=https says that a proxy in front of it handles TLS. With no proxy, as on a local network, set it to `none`. Passwords and cookies then travel unencrypted.
- DATA is the folder that it saves in, which has to be on a disk that lasts. After the first start, set DATA_THERE=1, so that it won't start empty if that disk is missing. Back it up with `out/backup --from FOLDER --to NEW_FOLDER`, and never with cp.
- ADMIN_EMAIL and ADMIN_PASSWORD add the consultant. Use an address that's hers, since its mail can reset the password. If no consultant can sign in, a new address adds another. Any consultant can demote or disable any other.
- SMTP is the mail relay's HOST:PORT, and SMTP_LOGIN is user:password@HOST if it needs a login. MAIL_FROM is the sender's address, and SITE_URL is where a mail's links lead.

**Upgrading an older library.** Earlier releases let a citation in twice if it was pasted with a tab or a no-break space. This one won't start on such a library, and changes nothing in it. Its log names the two rulings. In the earlier release, correct the copy's citation, as by adding "(copy)", and move whatever names it to the original. Striking it out isn't enough.
