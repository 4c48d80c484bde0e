# Tax Notes Still Standing

A tax consultant's advice library, which marks a note as unsafe when a ruling behind it is overturned, replaced or stayed, or comes to an end, and notices when its support returns.

- **Assistants** enter rulings, each with its rank, its starting date, any last day, and the earlier ones that it sets aside, replaces or stays. They see what an entry will change before they save it, and can undo a correction while it's a ruling's latest change.
- **Clients** choose a date and see whether each note is current, awaiting review or unsafe, with the reason and a timeline. They're warned about the notes that they've starred.
- **The consultant** writes and publishes the notes, and has a list of those whose support has ended or returned. A restored note isn't shown as current until she approves it.

NOTES.md has the rules, and two open questions.

## Limits
- **A citation is known only by its spelling.** "Circular 1/2018" and "Circular No. 01/2018" count as two rulings, and setting one aside leaves the other standing. The other way round, "order of 1.11.2019" is refused as a copy of "order of 11.1.2019".
- **A note stays current when only its reasons change.** An assistant can rewrite what one of its rulings holds, or strike out the ruling that restored it once another does the same job. The note goes on the review list, but clients see "current" meanwhile.
- **An undo doesn't give back an approval.** If a slip took away a note's support, undoing it brings the support back at once, but those days await the consultant's review like any other return.

## Starting it

    ADMIN_EMAIL=you@example.com ADMIN_PASSWORD=a-long-password stet run --watch

Open http://127.0.0.1:8081 and sign in with those, as the consultant. An empty library offers a made-up example to try. Invite assistants under People, and let clients create their own accounts. `stet run` prints the mail that it would send. It needs Node 22.15 or later, as the tests do.

    stet prove                # proves the claims
    stet test --scripts       # runs the tests, and tries the built server

Start reading at src/standing.stet, which works out what stands, and src/advice.stet, which decides what a client is told. src/rules.stet has the rules for saved data, and src/access.stet says who may see and do what. The screens are in site/src/.

## What's proved, and what's only tested

The proofs are about calls that return. They take Stet's store and sign-in on trust, and they stop at the server's reply.

**Proved, for any rulings and any date:**
- A ruling has effect exactly when it has started, and isn't struck out, set aside or stayed. It stands exactly when it has effect, isn't replaced, and isn't past its last day.
- It's set aside or replaced exactly while a later ruling that says so, of its own rank or higher, has effect, and stayed while such a ruling stands. The order of the ranks is only tested.
- What a ruling sets aside or replaces can only stand again while that ruling is struck out, set aside or stayed. So its being replaced, or ending, brings nothing back.
- Nothing that's done to lower-ranked rulings makes any difference to whether a higher one stands, or is set aside, replaced or stayed, even through a chain of others.
- A ruling that stands is called "restored" exactly when there's been a day since its start on which it didn't. One that doesn't is called the first that applies of "struck out", "not yet in force", "set aside", "replaced", "ended" and "stayed". The days that are worked out for each of those on a timeline agree with that. Which rulings a page or a timeline lists is only tested.
- A note is "current" exactly when all its rulings stand and that day is approved, and "awaiting review" when they stand and it isn't. Otherwise it's "not yet in force" if one of them starts later, and "unsafe" if none does.
- A note's timeline gives every day that same verdict. The date on which it "stops being current" is the first later day on which it isn't, and is left out only if there's none, or if it isn't current now.
- The library has every published note and no other. It and a note's own page give those answers for the saved rows. Working out today's date in India is only tested.
- The review list has just the notes that have a day awaiting review, have lost a day since their last review, or have a change noted against them. A change is noted on a note in just three cases: it alters the note's support, it's to a ruling that was found for the note's timeline, or it brings a ruling into the timeline and either is an undo or alters the days on which one that was there counts. That covers any change to the note's own rulings. Finding the timeline's other rulings, and whether each counts by standing or by having effect, is only tested, and so are the list's order, and that every note is told of each change.
- A set of days is always in order, with a gap after each period.
- Putting a space of any kind into a citation doesn't make it a new one. That capitals, commas, full stops, quotation marks, invisible marks and other forms of a dash, a digit or a letter don't, and that different citations stay apart, is only tested.

**Proved, for every mutation, including any that's added later:**
- A note is only approved for days on which it's supported, so a day that loses its support loses its approval. Rows that another release saved are checked for this when a new one starts.
- If a note has become unsafe on a day that was supported at its last review, it isn't current on any later day, in whatever order the rulings were entered. Rows that another release saved aren't checked for this, and come into line at the next change to any ruling.
- Nothing that an assistant or a client does makes a note current on a day when it wasn't.
- A published note only gains approved days in a change that marks it as reviewed, and leaves its wording and the rulings alone. So neither an edit nor the consultant's own entry approves any.
- Only the consultant can approve a day, or publish, reword or withdraw a note, or change a draft.
- Only the office changes rulings, and none is deleted.
- Each change to a ruling adds a line to its history. What the line says is only tested. The history is never rewritten, or written under another's account. That the screen shows whose account it was is only tested.
- Whatever is kept for an undo is the ruling exactly as it was just before its latest change, under the id of a line that this change added to the history.
- Nobody changes another person's stars.

**Proved, of undoing:**
- Each correction keeps the ruling as it was, for an undo. Entering, striking out, putting back and undoing leave nothing to undo.
- An undo only goes through if it names the ruling's latest change, so it never discards a later one. The ruling is then exactly as it was just before that correction, and no other ruling's entry is altered.
- That it does go through when it should is only tested, and so is what the confirmation and the history say.

**Proved, of reviewing and publishing:**
- A review makes current just the days that the consultant was shown as waiting, for the words that she was shown, and touches no other note. It goes through exactly when those words, the lost and returned days, and the list of changes are all as she saw them.
- Publishing gives clients the words that she was shown, as current on just the days that she was shown. That it goes through when nothing has changed, and is refused when the same days have come to rest on another ruling, is only tested.
- "Shown" means what her browser sends back. That the page draws it is only tested. The example's notes are published unseen.

**Proved, of secrets:**
- No query's reply or refusal depends on the drafts unless the consultant asks, on the history or what's kept for an undo if a client asks, or on anyone else's stars. That covers the queries listed in src/secrecy.stet, which today is all but the list of people, and includes every input of an entry's preview.
- A saved draft can only be opened for a consultant, a line of the history for the office, and someone's stars for that person.
- That no mutation gives these away, by its reply or by a copy, is only tested, and so are the secrecy of email addresses, and what's in the server's log. Timing isn't covered at all.

**Checked on every change,** which isn't saved if one is broken:
- No citation is there twice. A ruling only sets aside, replaces or stays earlier ones, names none in two lists, and doesn't end before it starts.
- A published note rests on at least one ruling, and on none that isn't in the library.
- Only the office sets someone else's name.

**Only tested:** everything on the page, and the sentences that give a ruling's reason. So are what the preview of an entry says, signing in, who may give or take away a role, which rank each role has, and what happens in a race, a crash or a lost reply.
- src/long_runs.tests draws runs of 100 entries, corrections, undos, strikings out, edits and reviews, with restarts. After each step it sets the server's replies, verdicts, timelines, previews and review list against the plain model in src/plain_office.tests. The model has up to eight rulings, three notes and ten days, with every kind of link and last days.
- It also sends a review and two changes at once, and they have to end as the model does in some order. `--thorough` tries about 200 runs of each of these, and about 200 orders of each of the five hand-written races.
- src/worked_cases.tests and src/undo_cases.tests have the consultant's own cases. test/old_library.py opens and corrects libraries that two earlier releases saved, and undoes a correction after a restart.
- The built server is tried with 2,000 rulings and 400 notes. Each query works out the whole library afresh, so it isn't meant for a great many more.

## Ready-made parts
The page uses Stet's look, data_table, combobox's MultiSelect, dialog, menus, toasts, tooltips, avatar and icons. It leaves these:
- tree_view, since one ruling can act on several, so a dispute isn't a tree, and its dates matter most. Stet has no part for a timeline.
- diff_view, since a correction is nearly always to a rank, a date or a link, which a sentence says better.
- tabs, since the verdicts above the library are counts that filter one list, and usually none is chosen.
- relative_time, since the history is a record, and needs the exact time in India.

## Putting it online
Stet's pages are experimental, and `stet doc KNOWN.pages` lists their known bugs.

For a hosting service, run `stet release --verify --target x86_64-linux-gnu` and then `stet deploy docker`, which adds a Dockerfile and out/backup. Ship everything in out/, and give it these settings. `stet doc DEPLOY BACKUPS` has the rest.
- HOST=0.0.0.0 serves other machines, and PORT is 8080 by default. HOSTS lists the names that people call it by, separated by commas, such as notes.example.com or a router's nas.lan or nas.fritz.box. The server refuses any other, apart from an address or a local name such as localhost.
- STET_BEHIND_PROXY=https says that a proxy in front of it handles TLS. With no proxy, as on a local network, set it to `none`. Passwords and cookies then travel unencrypted.
- DATA is the folder that it saves in, which has to be on a disk that lasts. After the first start, set DATA_THERE=1, so that it won't start empty if that disk is missing. Back it up with `out/backup --from FOLDER --to NEW_FOLDER`, and never with cp.
- ADMIN_EMAIL and ADMIN_PASSWORD add the consultant. Use an address that's hers, since its mail can reset the password. If no consultant can sign in, a new address adds another. Any consultant can demote or disable any other.
- SMTP is the mail relay's HOST:PORT, and SMTP_LOGIN is user:password@HOST if it needs a login. MAIL_FROM is the sender's address, and SITE_URL is where a mail's links lead.

**Upgrading a library from before "Undo".** It opens as before, and the corrections that it already has can't be undone. Back it up first, since an earlier release refuses it once this one has saved a correction.

**Upgrading a library from before "Replaces" and "Stays".** It opens with every answer, approval and review as before, and all its links are "Sets aside". To mend a run of yearly circulars, correct each one, moving its link to "Replaces". Back the library up first, since an earlier release refuses it once a ruling replaces or stays another, or has a last day.

**Upgrading a still older library.** Earlier releases let a citation in twice if it was pasted with another kind of space, dash, quotation mark or digit. This one won't start on such a library, and changes nothing in it. Its log names the two rulings. In the earlier release, correct the copy's citation, as by adding "(copy)", and move whatever names it to the original. Striking it out isn't enough.

Back the library up first, since an earlier release refuses it once this one has added to the history. Afterwards, go through the review list. A note that an earlier release left current after a gap in its support is already there, and stays current until she reviews it or any ruling changes.
