# Tax Notes Still Standing

This is a web app for a tax consultant in India who writes short notes of advice for shopkeepers. Each note rests on official rulings, and a later ruling can set one of those aside, replace it or stay it. The app works out which rulings stand on any date, so that nobody relies on a note that has lost its support.

Assistants enter the rulings. The consultant publishes the notes, and reviews those whose rulings have changed. Clients choose a date and see whether each note is safe. When a note's support returns, they aren't told that it's current until she has approved it.

## Trying it

You need Stet, and Node 22.15 or later. Start the app from this folder:

    ADMIN_EMAIL=you@example.com ADMIN_PASSWORD=a-long-password stet run --watch

1. Open http://127.0.0.1:8081 and sign in with that address and password. You are the consultant, who can also do an assistant's work.
2. Open the same address in a private window, and press "Create an account". Give any other email address, a name and a password, and press "Join". The app prints its mail in the terminal, so copy the code from there and press "Join" again. This window is the client's. Anyone can join as a client, but an assistant has to be invited under People.
3. As the consultant, go to Rulings, press "Enter a ruling", and enter the first row of the table below.
4. Go to Drafts, and press "Write a note". Call it "Sweets", choose the topic "GST rates", and write "Charge 5%." Pick Circular 1 under "Rests on", and press "Save draft" and then "Publish". The client now has the note under Notes, and opens it to see that it's **Current**.
5. Enter the second ruling. The client sees that the note is **Unsafe**, and reads of the circular: "It hasn't stood since 1 Jan 2020. It's set aside by “Kesar Sweets”." If they set "As on" to 31 Dec 2019, the note is still current for that day. "Back to today" returns them.
6. Enter the third ruling. The circular is restored, but the client sees **Awaiting review**, and is told not to rely on the note yet.
7. Go to Review, and press "Approve as current". The client sees **Current** again. For any date in 2020 or 2021, the note stays unsafe.

| Citation | Rank | Starting date | What it holds | Sets aside |
|-|-|-|-|-|
| Circular 1 | Board circular | 1 Jan 2018 | Sweets are taxed at 5%. | |
| Kesar Sweets | High Court | 1 Jan 2020 | The circular is wrong. | Circular 1 |
| Union v. Kesar | Supreme Court | 1 Jan 2022 | The circular was right. | Kesar Sweets |

What you enter is kept in the folder data/. To start afresh, stop the app and delete that folder. An empty library also offers a larger, made-up example.

## What's proved, and what's only tested

    stet prove                # proves the claims
    stet test --scripts       # runs the tests, and tries the built server

The proofs are about calls that return. They start from the saved rulings and notes, take Stet's store and sign-in on trust, and cover nothing on the page.

**These are proved:**
- **Rulings.** On any date, a ruling has effect, stands and gets its status just as NOTES.md defines those. Nothing that's done to lower-ranked rulings changes how a higher one stands. Putting a space into a citation doesn't make it a new one.
- **Notes.** A note is current exactly when all its rulings stand and that day is approved. Its other verdicts, its timeline's verdicts and the date on which it stops being current follow the rules too. The server's replies for the library and for a note give those answers.
- **Returned support.** After any change to the saved data, a note is only approved for days on which it's supported. If it's unsafe on a day when it wasn't at its last review, no later day is current. A note from an earlier release only comes into line with that at the next change to a ruling, and as far as Limits says. Only a review approves more days of a published note, and nothing that an assistant or a client does makes one current on a day when it wasn't.
- **Reviewing.** The list has just the notes with a day that's waiting, a day that's been lost or a change that's listed. Given a note's timeline, a change is listed just when NOTES.md says so. The consultant's review goes through exactly when the words, days and changes that her browser sends back are still the saved ones. A review or publishing approves only the words and days that were sent back. The example library's notes are published unseen.
- **Who changes what.** Only the consultant changes drafts, or publishes, edits, withdraws or approves a note. Only the office changes rulings, and none is deleted. Each change to one adds a line to the history, which is never rewritten or written under another's account. Nobody changes another person's stars.
- **Undoing.** An undo only goes through for a ruling's latest change, and never for a new entry or another undo. The ruling is then exactly as it was before, and no other ruling's entry is altered.
- **Secrets.** No reply to a query depends on drafts, history or stars that its reader may not see. That covers the queries in src/secrecy.stet, which today is all but the list of people.

**These are checked on every change,** which isn't saved if it breaks one. No citation is there twice. A ruling only names earlier ones, names none in two lists, and doesn't end before it starts. A published note rests on at least one ruling, and only on those in the library. Only the office sets someone else's name. No invitation with a recorded sender outlasts their being disabled or demoted.

**Everything else is only tested.** That includes:
- the page, the previews, and the words of a reason, a refusal or a line of the history
- the order of the ranks, today's date in India, which citations are the same, and the server's replies about rulings
- finding the rulings in a note's timeline and how each counts, putting each change to every note, and the order of the review list
- that publishing and undoing go through when they should, that publishing is refused when the same days have come to rest on another ruling, and that striking out and putting back can't be undone
- signing in, roles and invitations, and that no secret gets out by an email address, the log or saving a change
- races, crashes, lost replies, and opening the libraries that earlier releases saved

Long random runs of the office's work are compared with a slow, plain model, which has up to eight rulings, three notes and ten days. The built server is tried with 2,000 rulings and 400 notes. Each query works out the whole library afresh, so it isn't meant for a great many more. Nothing checks what timing gives away, or the secrecy of an unsaved note that a browser keeps.

## Limits
- **A citation is known only by its spelling.** "Circular 1/2018" and "Circular No. 01/2018" count as two rulings, and setting one aside leaves the other standing. The other way round, "order of 1.11.2019" is refused as a copy of "order of 11.1.2019".
- **A note stays current when only its reasons change.** An assistant can rewrite what one of its rulings holds, or strike out the ruling that restored it once another does the same job. The note goes on the review list, but clients see "current" meanwhile.
- **An undo doesn't give back an approval.** If a slip took away a note's support, undoing it brings the support back at once, but those days await the consultant's review like any other return.
- **A stay can't start on or before its ruling's first day.** If a court stays a circular before it comes into force, the stay has to be entered from the circular's second day, and a note on it is supported on the first.
- **A draft on the first of a chain of 300 rulings is too large to publish.** Publishing sends back the whole timeline that she was shown, and that's more than the server takes in one request.
- **Earlier releases didn't record who sent an invitation.** So one of theirs outlasts its sender's being disabled or demoted, unless it has been sent again since. Withdraw it under People.
- **Earlier releases didn't record which days were unsafe at a review.** So a gap that a note already has at the upgrade counts as reviewed, unless those days were supported at its last review. A note that was wrongly current after such a gap stays so until she reviews it. Any gap that opens after the upgrade holds it back as usual.

## Putting it online
Stet's pages are experimental.

For a hosting service, run `stet release --verify --target x86_64-linux-gnu` and then `stet deploy docker`, which adds a Dockerfile and out/backup. Ship everything in out/, and give it these settings. `stet doc DEPLOY BACKUPS` has the rest.
- HOST=0.0.0.0 serves other machines, and PORT is 8080 by default. HOSTS lists the names that people call it by, separated by commas, such as notes.example.com or a router's nas.lan or nas.fritz.box. The server refuses any other, apart from an address or a local name such as localhost.
- STET_BEHIND_PROXY=https says that a proxy in front of it handles TLS. With no proxy, as on a local network, set it to `none`. Passwords and cookies then travel unencrypted.
- DATA is the folder that it saves in, which has to be on a disk that lasts. After the first start, set DATA_THERE=1, so that it won't start empty if that disk is missing. Back it up with `out/backup --from FOLDER --to NEW_FOLDER`, and never with cp.
- ADMIN_EMAIL and ADMIN_PASSWORD add the consultant. Use an address that's hers, since its mail can reset the password. If no consultant can sign in, a new address adds another. Any consultant can demote or disable any other.
- SMTP is the mail relay's HOST:PORT, and SMTP_LOGIN is user:password@HOST if it needs a login. MAIL_FROM is the sender's address, and SITE_URL is where a mail's links lead.

## Upgrading a library
1. **Back it up first.** An earlier release may refuse the library once this one has saved anything in it.
2. **If this release won't start,** look in its log for two rulings with the same citation. The earliest releases let one in twice if it was pasted with another kind of space, dash, quotation mark or digit. Nothing has been changed, so go back to the earlier release. There, correct the copy's citation, as by adding "(copy)", and move whatever names it to the original. Striking it out isn't enough.
3. **Go through the review list,** and look at each note's timeline for a gap that its card doesn't give (see Limits). The library opens with the same answers and the same list. A note that was left current after a gap in the days that were supported at its last review is on that list, and stays current until she reviews it or any ruling changes.
4. **Check who is still "Invited" under People,** since an older invitation outlasts its sender.
5. **Mend any run of yearly circulars** that was entered before there was "Replaces". All of those links are "Sets aside", so correct each circular, moving its link to "Replaces".

A correction that was made before there was "Undo" can't be undone.

## Working on it
NOTES.md has the rules, and AGENTS.md says where things are and how to change them.

The page uses Stet's look, data_table, combobox's MultiSelect, dialog, menus, toasts, tooltips, avatar and icons. It leaves these:
- tree_view, since one ruling can act on several, so a dispute isn't a tree, and its dates matter most. Stet has no part for a timeline.
- diff_view, since a correction is nearly always to a rank, a date or a link, which a sentence says better.
- tabs, since the verdicts above the library are counts that filter one list, and usually none is chosen.
- relative_time, since the history is a record, and needs the exact time in India.
