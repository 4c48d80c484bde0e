# Tax Notes Still Standing

A tax consultant's advice library, which marks a note as unsafe when a ruling behind it is overturned, replaced or stayed, or comes to an end, and notices when its support returns.

- **Assistants** enter rulings, each with its rank, its starting date, any last day, and the earlier ones that it sets aside, replaces or stays. They see what an entry will change before they save it, and can undo a correction while it's a ruling's latest change.
- **Clients** choose a date and see whether each note is current, awaiting review or unsafe, with the reason and a timeline. They're warned about the notes that they've starred.
- **The consultant** writes and publishes the notes, and has a list of those whose support has ended or returned. A restored note isn't shown as current until she approves it.

NOTES.md has the rules. REVIEWS.md has what reviewers have found.

## Limits
- **A citation is known only by its spelling.** "Circular 1/2018" and "Circular No. 01/2018" count as two rulings, and setting one aside leaves the other standing. The other way round, "order of 1.11.2019" is refused as a copy of "order of 11.1.2019".
- **A note stays current when only its reasons change.** An assistant can rewrite what one of its rulings holds, or strike out the ruling that restored it once another does the same job. The note goes on the review list, but clients see "current" meanwhile.
- **An undo doesn't give back an approval.** If a slip took away a note's support, undoing it brings the support back at once, but those days await the consultant's review like any other return.
- **A stay can't start on or before its ruling's first day.** If a court stays a circular before it comes into force, the stay has to be entered from the circular's second day, and a note on it is supported on the first.
- **A draft on the first of a chain of 300 rulings is too large to publish.** Publishing sends back the whole timeline that she was shown, and that's more than the server takes in one request.
- **Earlier releases didn't record who sent an invitation.** So one of theirs outlasts its sender's being disabled or demoted, unless it has been sent again since. Withdraw it under People.
- **Earlier releases didn't record which days were unsafe at a review.** So a gap that a note already has at the upgrade counts as reviewed, unless those days were supported at its last review. A note that was wrongly current after such a gap stays so until she reviews it. Any gap that opens after the upgrade holds it back as usual.

## Starting it

    ADMIN_EMAIL=you@example.com ADMIN_PASSWORD=a-long-password stet run --watch

Open http://127.0.0.1:8081 and sign in with those, as the consultant. An empty library offers a made-up example to try. Invite assistants under People, and let clients create their own accounts. `stet run` prints the mail that it would send. It needs Node 22.15 or later, as the tests do.

    stet prove                # proves the claims
    stet test --scripts       # runs the tests, and tries the built server

Start reading at src/standing.stet, which works out what stands, and src/advice.stet, which decides what a client is told. src/rules.stet has the rules for saved data, and src/access.stet says who may see and do what. The screens are in site/src/.

## What's proved, and what's only tested

The proofs are about calls that return. They take Stet's store and sign-in on trust, and cover nothing on the page. They start from the saved rulings and notes, so that a form saves just what was typed is only tested.

**Proved, of rulings, on any date:**
- A ruling has effect exactly when it has started, and isn't struck out, set aside or stayed. It stands exactly when it has effect, isn't replaced, and isn't past its last day.
- It's set aside or replaced exactly while a later ruling that says so, of its own rank or higher, has effect. It's stayed while such a ruling stands.
- Replacing a ruling, or its ending, never brings back what it set aside or replaced. Only striking it out, setting it aside or staying it can.
- Nothing that's done to lower-ranked rulings changes how a higher one stands, even through a chain of others.
- A ruling that stands is called "restored" exactly when there's been a day since its start on which it didn't. One that doesn't stand is called the first that applies of "struck out", "not yet in force", "set aside", "replaced", "ended" and "stayed". The days that are worked out for its timeline agree with that.
- Putting a space of any kind into a citation doesn't make it a new one. The other differences that don't count, such as capitals and dashes, are only tested, and so is keeping different citations apart.

The order of the ranks is only tested. So is the step from these answers to the server's replies about rulings: which rulings a page or a timeline lists, and that each comes with its own status and days.

**Proved, of notes, on any date:**
- A note is "current" exactly when all its rulings stand and that day is approved, and "awaiting review" when they stand and it isn't. Otherwise it's "not yet in force" if one of them starts later, and "unsafe" if none does. Its timeline gives every day that same verdict.
- The date on which it "stops being current" is the first later day on which it isn't. That's left out only if there's no such day, or if it isn't current on the chosen date.
- The library has every published note and no other. The server's replies for the library and for a note's page give those answers. Working out today's date in India is only tested.
- A note's lost days, which her card gives as not supported, are those that were supported at its last review and aren't now, and those that are unsafe now and weren't then. Putting them on the card is only tested.
- The review list has just the notes that have a day awaiting review, have a lost day, or have a change noted against them. Its order is only tested.
- A change to a ruling is noted against a note in just these cases:
  - It alters the days on which the note is supported.
  - The ruling was already in the note's timeline, as the note's own rulings always are.
  - It brings the ruling into the timeline, and either isn't a new entry, or alters the days on which another ruling there counts.

  Finding the timeline's other rulings, and how each counts, is only tested. So is putting each change to every note.
- Any list of periods is in date order, with a gap after each.

**Proved, for every change to the saved data, including any kind that's added later:**
- A note is only approved for days on which it's supported, so a day that loses its support loses its approval. A library that another release saved is checked for this when a new one starts.
- Support that returns waits for the consultant, in whatever order the rulings were entered. If a note is unsafe on a day when it wasn't at its last review or publishing, no later day is current. Once the days that were unsafe then are recorded, only a review changes them. For a review from an earlier release they're worked out by the rule under Limits, and the note only comes into line at the next change to a ruling.
- Nothing that an assistant or a client does makes a note current on a day when it wasn't.
- Only a review approves more days of a published note. Editing it doesn't, and nor does a ruling that the consultant enters herself.
- Only the consultant can approve a day, or publish, reword or withdraw a note, or change a draft.
- Only the office changes rulings, and none is deleted.
- Each change to a ruling adds a line to its history. The history is never rewritten, or written under another's account. What a line says, and the name that's shown with it, are only tested.
- Nobody changes another person's stars.

**Proved, of undoing:**
- Each correction keeps a copy of the ruling as it was, and the ruling's next change drops or replaces that copy.
- An undo only goes through if it names the ruling's latest change, so it never discards a later one. The ruling is then exactly as it was just before that change, and no other ruling's entry is altered.
- Only a correction can be undone. It's proved that a new entry and an undo can't be. That striking out and putting back can't be is only tested.

That an undo does go through when it should is only tested, and so is what its confirmation says.

**Proved, of reviewing and publishing.** Here "shown" means what her browser sends back. That the page draws it is only tested.
- A review makes current just the days that the consultant was shown as waiting, for the words that she was shown, and touches no other note. It goes through exactly when those words, the lost and returned days, and the list of changes are all as she saw them.
- Publishing gives clients the words that she was shown, as current on just the days that she was shown. That it goes through when nothing has changed is only tested, and so is its refusal when the same days have come to rest on another ruling. The example's notes are published unseen.

**Proved, of secrets:**
- Nothing that the server gives a reader, even a refusal, depends on what they may not see. That's the drafts for anyone but the consultant, the history and the copies kept for an undo for a client, and other people's stars for everyone. It covers the queries in src/secrecy.stet, which today is all but the list of people.
- A saved draft can only be opened for a consultant, a line of the history for the office, and someone's stars for that person.

That saving a change gives none of these away, by its reply or by a copy, is only tested. So are the secrecy of email addresses, and what's in the server's log. Timing isn't covered at all, and nor is the unsaved note that a browser keeps.

**Checked on every change,** which isn't saved if one is broken:
- No citation is there twice. A ruling only sets aside, replaces or stays earlier ones, names none in two lists, and doesn't end before it starts.
- A published note rests on at least one ruling, and on none that isn't in the library.
- Only the office sets someone else's name.
- No open invitation has a sender who is disabled, or ranks lower than when they sent it.

**Only tested:** everything on the page, such as which ruling Enter picks, and the sentences that give a ruling's reason or a refusal's. So are what the preview of an entry says, signing in, recording an invitation's sender, withdrawing just their invitations, who may give or take away a role, which rank each role has, and what happens in a race, a crash or a lost reply.
- src/long_runs.tests draws runs of 100 entries, corrections, undos, strikings out, edits and reviews, with restarts. After each step it sets the server's replies, verdicts, timelines, previews and review list against the plain model in src/helpers/plain_office.tests. The model has up to eight rulings, three notes and ten days, with every kind of link and last days.
- It also sends a review and two changes at once, and they have to end as the model does in some order. `--thorough` tries about 200 runs of each of these, and about 200 orders of each of the six hand-written races.
- src/invitations.tests draws runs of inviting, accepting, demoting and disabling, against a plain list. src/picking.tests draws 12 libraries of lookalike citations, and picks from them by Enter.
- Three scripts in test/ open and correct libraries that earlier releases saved, and one undoes a correction after a restart.
- The built server is tried with 2,000 rulings and 400 notes. Each query works out the whole library afresh, so it isn't meant for a great many more.

## Ready-made parts
The page uses Stet's look, data_table, combobox's MultiSelect, dialog, menus, toasts, tooltips, avatar and icons. It leaves these:
- tree_view, since one ruling can act on several, so a dispute isn't a tree, and its dates matter most. Stet has no part for a timeline.
- diff_view, since a correction is nearly always to a rank, a date or a link, which a sentence says better.
- tabs, since the verdicts above the library are counts that filter one list, and usually none is chosen.
- relative_time, since the history is a record, and needs the exact time in India.

## Putting it online
Stet's pages are experimental, and `stet doc KNOWN.pages` lists their known bugs.

For a hosting service, run `stet release --verify --target x86_64-linux-gnu` and then `stet deploy docker`, which adds a Dockerfile and out/backup. Ship everything in out/, and give it these settings. `stet doc DEPLOY BACKUPS` has the rest.
- HOST=0.0.0.0 serves other machines, and PORT is 8080 by default. HOSTS lists the names that people call it by, separated by commas, such as notes.example.com or a router's nas.lan or nas.fritz.box. The server refuses any other, apart from an address or a local name such as localhost.
- STET_BEHIND_PROXY=https says that a proxy in front of it handles TLS. With no proxy, as on a local network, set it to `none`. Passwords and cookies then travel unencrypted.
- DATA is the folder that it saves in, which has to be on a disk that lasts. After the first start, set DATA_THERE=1, so that it won't start empty if that disk is missing. Back it up with `out/backup --from FOLDER --to NEW_FOLDER`, and never with cp.
- ADMIN_EMAIL and ADMIN_PASSWORD add the consultant. Use an address that's hers, since its mail can reset the password. If no consultant can sign in, a new address adds another. Any consultant can demote or disable any other.
- SMTP is the mail relay's HOST:PORT, and SMTP_LOGIN is user:password@HOST if it needs a login. MAIL_FROM is the sender's address, and SITE_URL is where a mail's links lead.

**Upgrading a library from before a review's gaps and an invitation's sender were recorded.** It opens with the same answers and the same review list. Go through that list, and look at each note's timeline for a gap that the card doesn't give (see Limits). Check who is still "Invited" under People too. Back the library up first, since an earlier release refuses it once this one has saved an invitation or a note, as any change to a ruling may.

**Upgrading a library from before "Undo".** It opens as before, and the corrections that it already has can't be undone. Back it up first, since an earlier release refuses it once this one has saved a correction.

**Upgrading a library from before "Replaces" and "Stays".** It opens with every answer, approval and review as before, and all its links are "Sets aside". To mend a run of yearly circulars, correct each one, moving its link to "Replaces". Back the library up first, since an earlier release refuses it once a ruling replaces or stays another, or has a last day.

**Upgrading a still older library.** Earlier releases let a citation in twice if it was pasted with another kind of space, dash, quotation mark or digit. This one won't start on such a library, and changes nothing in it. Its log names the two rulings. In the earlier release, correct the copy's citation, as by adding "(copy)", and move whatever names it to the original. Striking it out isn't enough.

Back the library up first, since an earlier release refuses it once this one has added to the history. Afterwards, go through the review list. A note that an earlier release left current after a gap in its support is already there, and stays current until she reviews it or any ruling changes.
