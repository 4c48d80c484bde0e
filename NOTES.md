# Notes

## Open questions
None.

## Rules that must always hold

### Who may see and do what
- A visitor sees nothing until they sign in. Anyone who joins with an email address of their own is a client.
- A **client** reads the published notes and the rulings, on any date that they choose, and stars the notes that matter to their shop.
- An **assistant** can also enter, correct and strike out rulings, undo anyone's correction, read the office's history, and invite or disable clients.
- The **consultant** can also write, publish, review and withdraw notes, and give out roles.
- Nobody gets in by an invitation whose sender has since been disabled or demoted. Each that they were the last to send is withdrawn, unless it has been accepted, and enabling or promoting them again doesn't bring it back.
- Only the consultant sees a draft.
- Only the office sees who entered what.
- Nobody sees or changes another person's stars, and the server's log doesn't name the starred notes.

### Rulings
- A ruling *has effect* from its starting date, unless it's struck out, set aside or stayed.
- It's *set aside* while a ruling that sets it aside has effect, and *replaced* while one that replaces it has effect. It's *stayed* while a ruling that stays it stands. It has *ended* from the day after its last day.
- It *stands* when it has effect, and is neither replaced nor ended.
- A ruling's being replaced, or ending, never brings back what it set aside or replaced. Overturning or staying it does.
- None of this reaches back in time. It counts from the later ruling's starting date, so an earlier date still shows the law as it stood then.
- A lower-ranked ruling never sets aside, replaces or stays a higher one, directly or through other rulings. One of the same rank can, whatever the size of the bench or the state of the High Court.
- The ranks are, from the top: Supreme Court, High Court, Appellate Tribunal, Board circular, appellate advance ruling, advance ruling. Acts and notifications aren't rulings here.
- A ruling only sets aside, replaces or stays those with an earlier starting date, and names none in two of those lists.
- A ruling's last day, if it has one, is on or after its starting date.
- No ruling is in the library twice, and none is ever deleted.
- Wherever rulings are picked, typing one's whole citation and pressing Enter never picks another.
- Every change to a ruling is in the history, under the name of whoever made it, and the history is never rewritten.
- A correction can only be undone while it's the latest change to its ruling. Nothing else can be undone, and an undo doesn't open the way to an earlier correction.
- After an undo, the ruling is exactly as it was just before that correction.
- An undo alters no other ruling's entry, and never discards a later change. It's refused if the ruling has changed since the confirmation was shown, even if it has changed back.

### Notes
- A note is supported only while all its rulings stand.
- A published note rests on at least one ruling.
- A client never sees a note as current on a day when it isn't supported. A loss of support shows at once, and waits for nobody.
- When a note's support returns, clients don't see it as current until the consultant has reviewed it. That's so even if a stay simply runs out or the entry was her own, and in whatever order the rulings were entered. Nothing that an assistant does makes a note current on a day when it wasn't.
- Whenever a note is unsafe on a day when it wasn't at her last review, no later day is current until she reviews it again, whatever was corrected first.
- The consultant only approves what she saw. If a note, its support or a ruling behind it changes while she's looking, she's asked to look again.

## Other rules that someone would notice
- "Today" is the date in India, wherever the reader is.
- A review approves days, and not the note as a whole. So after a loss and a return, the days before the loss stay current while the later ones wait.
- That's so even if the loss and the return come in one change, as when a forgotten link is added, or if a correction only lengthens a gap that she has reviewed.
- A gap that she has reviewed takes nothing away from the days after it, even if it goes and comes back.
- Her card gives as not supported the days that were supported at her last review and aren't now, and those that are unsafe now and weren't then.
- Striking out or correcting a ruling, or undoing a correction, can restore support too, and that needs a review like any other return.
- Reviewing a loss doesn't approve a later return, and an approval doesn't outlast a second loss, however short.
- A ruling may start or end in the future. The loss or the return that it will bring goes on the review list at once, and can be reviewed ahead of its date.
- A note's timeline has just the rulings that can affect its support. So it has one that replaces the note's own ruling or a stay, but not one that replaces a ruling which only sets aside or replaces. Entering a ruling that isn't in the timeline never puts the note on the list.
- A ruling can't affect a note's support if it only acts on days that a last day has already ruled out. If a relief ended in 2020 and a court sets it aside in 2022, the relief is shown as "Set aside" and its reason names the court's ruling. But that ruling isn't in the note's timeline, and nothing that happens to it puts the note on the review list. It joins the timeline if the last day is corrected to reach it.
- A note also goes on the list when any ruling in its timeline is corrected or struck out, or comes to count on other days. The note's own rulings and stays count while they stand, and the others while they have effect.
- A correction, a putting back or an undo is listed among a note's changes if its ruling is in the note's timeline just before or just after it. A correction that was undone stays listed too, until she reviews the note.
- A new entry is only listed if it joins the timeline and makes another ruling there count on other days.
- If only the reasons for a note's support change, and its days are the same, it stays current while it's on the list.
- Publishing counts as a review, even of a gap, or of a last day or a stay's end that's still to come. A note that isn't supported today can be published, for those who ask about earlier dates.
- Publishing is refused if the draft, or any ruling in its timeline, is no longer as she was shown it. A change that was exactly undone meanwhile doesn't stop it, though it does stop a review.
- Editing a published note isn't a review. If the edit changes its support, it goes on the list.
- A starred note has a warning on any date when it isn't current, even one before its rulings start.
- A withdrawn note becomes a draft again, and those who had starred it are told.
- Until the last of its rulings starts, a note is "not yet in force", and not "unsafe".
- A ruling that doesn't stand is shown as the first that applies of struck out, not yet in force, set aside, replaced, ended and stayed. One that stands after any gap is "restored".
- A ruling's reason gives everything that keeps it from standing, by which ruling and since when. It gives a stay's last day, and a stay that ran out is never called "overturned", even if its order was set aside afterwards.
- A timeline tells those kinds apart by words and by pattern, at any width.
- The key under a timeline's lane, and the lines under each name in a preview, go in order of their first dates.
- A ruling may name a higher one in any of its lists. That's recorded, and shown as having no effect.
- The preview of an entry also lists a ruling that would only fall in another way, as from "Set aside" to "Replaced".
- A ruling that's struck out counts on no date, and is left out of the clients' list. It takes a reason, and can be put back.
- A correction or an undo is refused if it would make a ruling start on or after one that names it, even one that has no effect. The refusal gives that ruling's list and starting date. It says if that one is struck out, or ranks below the entry as it would be saved.
- "Undo" is beside the correction in the history on its ruling's page, and nowhere else. It shows what will be put back, with the usual preview, and asks first. The history then says who undid it, and gives each value before and after.
- A correction that was made while a ruling was struck out can be undone, and the ruling stays struck out. Saving a correction that changes nothing isn't a change, so it leaves "Undo" where it was.
- An undo doesn't make a note current again. The rulings stand as before at once, but the days that the slip took from "Current" await her review, even if the undo was hers. The confirmation shows those days.
- An undo is refused with the reason if the old entry no longer fits the library, as typing the old values in would be. That happens if another ruling has since taken the old citation, or if a ruling would then name one that doesn't start before it. It can be undone once the other ruling has been mended.
- A correction from before "Undo" was released can't be undone.
- A ruling is known only by its citation's spelling. Two citations are the same if they differ only in capitals, commas, full stops, quotation marks, spaces of any kind, and characters that can't be seen, such as a soft hyphen. Nor does the kind of dash count, the script of a digit, or a letter's being wide or part of a ligature.
- Where rulings are picked, the one with just the citation that's typed comes first, by that same rule, and Enter picks it. If it's struck out, already picked or the one being corrected, the list says so and offers nothing.
- That list has up to 50 rulings, the rest of them newest first, and says so if more match.
- A form isn't saved while its list of rulings has text that was typed but not picked.
- A ruling starts between 1860 and 2100, and its last day is in 2100 at the latest.
- The history shows each person by their present name, and by their email address, which they can't change. Lines from before addresses were recorded have only the name.
- The example library only goes into a library with no rulings. Its rulings can be struck out afterwards, but not removed.
