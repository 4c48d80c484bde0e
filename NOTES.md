# Notes

## Open questions
None.

## Rules that must always hold

### Who may see and do what
- A visitor sees nothing until they sign in. Anyone who joins with an email address of their own is a client.
- A **client** reads the published notes and the rulings, on any date that they choose, and stars the notes that matter to their shop.
- An **assistant** can also enter, correct and strike out rulings, undo anyone's correction, read the office's history, and invite or disable clients.
- The **consultant** can also write, publish, review and withdraw notes, and give out roles.
- Nobody gets in by an invitation whose sender has since been disabled or demoted. Each that they were the last to send is withdrawn, unless it has been accepted, and enabling or promoting them again doesn't bring it back.
- Only the consultant sees a draft, and only the office sees who entered what.
- Nobody sees or changes another person's stars, and the server's log doesn't name the starred notes.

### Rulings
- A ruling *has effect* from its starting date, unless it's struck out, set aside or stayed.
- It's *set aside* while a ruling that sets it aside has effect, and *replaced* while one that replaces it has effect. It's *stayed* while a ruling that stays it stands. It has *ended* from the day after its last day.
- It *stands* when it has effect, and is neither replaced nor ended.
- A ruling's being replaced, or ending, never brings back what it set aside or replaced. Overturning or staying it does.
- None of this reaches back in time. It counts from the later ruling's starting date, so an earlier date still shows the law as it stood then.
- A lower-ranked ruling never sets aside, replaces or stays a higher one, directly or through other rulings. One of the same rank can, whatever the size of the bench or the state of the High Court.
- The ranks are, from the top: Supreme Court, High Court, Appellate Tribunal, Board circular, appellate advance ruling, advance ruling. Acts and notifications aren't rulings here.
- A ruling only sets aside, replaces or stays those with an earlier starting date, and names none in two of those lists.
- A ruling's last day, if it has one, is on or after its starting date.
- No ruling is in the library twice, and none is ever deleted.
- Wherever rulings are picked, typing one's whole citation and pressing Enter never picks another.
- Every change to a ruling is in the history, under the name of whoever made it, and the history is never rewritten.
- An undo puts a ruling back exactly as it was before its latest change, and alters no other ruling's entry. That change has to be a correction, so an undo doesn't open the way to an earlier one. It never discards a later change: it's refused if the ruling has changed since the confirmation was shown, even if it has changed back.

### Notes
- A published note rests on at least one ruling, and is supported only while all of them stand.
- A client never sees a note as current on a day when it isn't supported. A loss of support shows at once, and waits for nobody.
- Support that returns isn't current until the consultant has reviewed it, however it returns, whoever made the change, and in whatever order the rulings were entered. Whenever a note is unsafe on a day when it wasn't at her last review, no later day is current until she reviews it again. That's so even if the loss and the return come in one change, or a stay simply runs out.
- Nothing that an assistant does makes a note current on a day when it wasn't.
- The consultant only approves what she saw. If a note, its support or a ruling behind it changes while she's looking, she's asked to look again.

## Other rules that someone would notice

### Dates and statuses
- "Today" is the date in India, wherever the reader is.
- A ruling starts between 1860 and 2100, and its last day is in 2100 at the latest.
- A ruling that doesn't stand is shown as the first that applies of struck out, not yet in force, set aside, replaced, ended and stayed. One that stands after any gap is "restored".
- A ruling's reason gives everything that keeps it from standing, by which ruling and since when. It gives a stay's last day, and a stay that ran out is never called "overturned", even if its order was set aside afterwards.
- A note is "not yet in force" until the last of its rulings starts. After that it's "unsafe" on a day that isn't supported, and "awaiting review" on one that's supported but not approved.

### Reviewing and publishing
- A review approves days, and not the note as a whole. So the days before a loss stay current. Reviewing a loss doesn't approve a later return, and an approval doesn't outlast a second loss, however short. A gap that she has reviewed takes nothing from the days after it, even if it goes and comes back, unless it has grown.
- A note is on the review list while it has a day that's waiting, a day that's been lost or a change that's listed. That includes days that are still to come, which can be reviewed ahead of their date, and days that an edit to the note has changed.
- A day has been *lost*, and her card gives it as not supported, if it was supported at her last review and isn't now, or is unsafe now and wasn't then.
- A change to a ruling is *listed* if it alters the note's support, or if the ruling is in the note's timeline just before or just after it. But a new entry that makes no ruling there count on other days isn't listed. The note's own rulings and stays count while they stand, and the others while they have effect. A change stays listed until she reviews the note, even if it's undone.
- Publishing counts as a review, even of a gap, or of a last day or a stay's end that's still to come. A note that isn't supported today can be published, for those who ask about earlier dates.
- Publishing is refused if the draft, or any ruling in its timeline, is no longer as she was shown it. A change that was exactly undone meanwhile doesn't stop it, though it does stop a review.
- A withdrawn note becomes a draft again, and those who had starred it are told.
- A starred note has a warning on any date when it isn't current, even one before its rulings start.

### Timelines and previews
- A note's timeline has just the rulings that can affect its support. So it has one that replaces the note's own ruling or a stay, but not one that replaces a ruling which only sets aside or replaces.
- Nor does it have one that only acts on days that a last day has already ruled out. If a relief ended in 2020 and a court sets it aside in 2022, the relief is shown as "Set aside" and its reason names the court's ruling. But that ruling only joins the note's timeline if the last day is corrected to reach it.
- A timeline tells the ways of not standing apart by words and by pattern, at any width.
- The key under a timeline's lane, and the lines under each name in a preview, go in order of their first dates.
- An entry, a correction and a striking out are previewed before they're saved. The preview lists a ruling even if it would only fall in another way, as from "Set aside" to "Replaced".

### Keeping the rulings
- Two citations are the same if they differ only in capitals, commas, full stops, quotation marks, spaces of any kind, and characters that can't be seen, such as a soft hyphen. Nor does the kind of dash count, the script of a digit, or a letter's being wide or part of a ligature.
- Where rulings are picked, the one with just the citation that's typed comes first, by that same rule, and Enter picks it. If it's struck out, already picked or the one being corrected, the list says so and offers nothing. The list has up to 50 rulings, the rest of them newest first, and says so if more match.
- A form isn't saved while its list of rulings has text that was typed but not picked.
- A ruling may name a higher one in any of its lists. That's recorded, and shown as having no effect.
- A ruling that's struck out counts on no date, and is left out of the clients' list. It takes a reason, and can be put back. It stays struck out if it's corrected, or if that correction is undone.
- A correction is refused if it would make a ruling start on or after one that names it, even one that has no effect. The refusal gives that ruling's list and starting date. It says if that one is struck out, or ranks below the entry as it would be saved.
- "Undo" is beside the correction in the history on its ruling's page, and nowhere else. Saving a correction that changes nothing leaves it there. It asks first, and shows what will be put back, with the usual preview of the days that will await a review. The history then says who undid it, and gives each value before and after.
- An undo is refused, with the reason, whenever typing the old values in would be, as when another ruling has since taken the old citation. It can be tried again once the other ruling has been mended.
- The history shows each person by their present name, and by their email address, which they can't change. Lines from before addresses were recorded have only the name.
- The example library only goes into a library with no rulings.
