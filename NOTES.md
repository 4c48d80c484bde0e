# Notes

## Open questions
The brief doesn't settle these. Each says what the app does for now.

1. **Can a ruling set aside one of the same rank?** It can, as when a circular replaces a circular. The app doesn't know about the size of a bench, or which state's High Court binds whom.
2. **Is the order of ranks right?** From the top: Supreme Court, High Court, Appellate Tribunal, Board circular, appellate advance ruling, advance ruling. Acts and notifications aren't rulings here.
3. **Can a ruling set aside one that starts on the same day?** No. "Earlier" means an earlier starting date, so two rulings can never defeat each other.
4. **Does setting a ruling aside reach back in time?** No. It counts from the later ruling's starting date, so an earlier date still shows the law as it stood then.
5. **Does the consultant's own entry need a review too?** It does. She may enter a ruling without thinking of every note that it restores.
6. **Who is a client?** Anyone who joins with an email address of their own. To have the office invite each client instead, change share/joining.stet.
7. **Should a ruling be known by more than its citation's spelling?** It isn't. "Circular 1/2018" and "Circular No. 01/2018" count as two rulings, and setting one aside leaves the other standing. The other way round, "order of 1.11.2019" is refused as a copy of "order of 11.1.2019". Separate fields for the court, number and year would settle both.
8. **Should a note stay current when its days are the same, but the reasons have changed?** It does, and goes on the review list. So an assistant can rewrite what one of its rulings holds, or strike out the ruling that restored it once another does the same job, and clients still see "current" until the consultant looks. The alternative is to show "awaiting review" meanwhile, even for a mended typing mistake.

## Rules that must always hold

### Who may see and do what
- A visitor sees nothing until they sign in.
- A **client** reads the published notes and the rulings, on any date that they choose, and stars the notes that matter to their shop.
- An **assistant** can also enter, correct and strike out rulings, read the office's history, and invite or disable clients.
- The **consultant** can also write, publish, review and withdraw notes, and give out roles.
- Only the consultant sees a draft.
- Only the office sees who entered what.
- Nobody sees or changes another person's stars, and the server's log doesn't name the starred notes.

### Rulings
- A ruling stands from its starting date, except on the days when a ruling that sets it aside stands. So it's restored when that ruling is itself overturned.
- A lower-ranked ruling never defeats a higher one, directly or through other rulings.
- A ruling only sets aside earlier ones.
- No ruling is in the library twice, and none is ever deleted.
- Every change to a ruling is in the history, under the name of whoever made it, and the history is never rewritten.

### Notes
- A note is supported only while all its rulings stand.
- A published note rests on at least one ruling.
- A client never sees a note as current on a day when it isn't supported. A loss of support shows at once, and waits for nobody.
- When an entry restores a note's support, clients don't see it as current until the consultant has reviewed it, in whatever order the rulings were entered. Nothing that an assistant does makes a note current on a day when it wasn't.
- The consultant only approves what she saw. If a note, its support or a ruling behind it changes while she's looking, she's asked to look again.

## Other rules that someone would notice
- "Today" is the date in India, wherever the reader is.
- A review approves days, and not the note as a whole. So after a loss and a return, the days before the loss stay current while the later ones wait.
- That's so even if the loss and the return come in one change, as when a forgotten link is added, or if a correction only lengthens a gap that she has reviewed.
- Striking out or correcting a ruling can restore support too, and that needs a review like any other return.
- Reviewing a loss doesn't approve a later return, and an approval doesn't outlast a second loss, however short.
- A ruling may start in the future. The loss or the return that it will bring goes on the review list at once, and can be reviewed ahead of its date.
- A note also goes on the list when any ruling in its timeline is corrected or struck out, or comes to stand on other days. If its support is the same, clients see no change meanwhile.
- Publishing counts as a review. A note that isn't supported today can be published, for those who ask about earlier dates.
- Publishing is refused if the draft, or any ruling in its timeline, is no longer as she was shown it. A change that was exactly undone meanwhile doesn't stop it, though it does stop a review.
- Editing a published note isn't a review. If the edit changes its support, it goes on the list.
- A starred note has a warning on any date when it isn't current, even one before its rulings start.
- A withdrawn note becomes a draft again, and those who had starred it are told.
- Until the last of its rulings starts, a note is "not yet in force", and not "unsafe".
- A ruling may name a higher one as set aside. That's recorded, and shown as having no effect.
- A ruling that's struck out counts on no date, and is left out of the clients' list. It takes a reason, and can be put back.
- A correction is refused if it would make a ruling start on or after one that sets it aside.
- Two citations are the same if they differ only in capitals, commas, full stops, quotation marks, spaces of any kind, and characters that can't be seen, such as a soft hyphen. Nor does the kind of dash count, the script of a digit, or a letter's being wide or part of a ligature.
- A form isn't saved while its list of rulings has text that was typed but not picked.
- A ruling starts between 1860 and 2100.
- The history shows each person by their present name, and by their email address, which they can't change. Lines from before addresses were recorded have only the name.
- The example library only goes into a library with no rulings. Its rulings can be struck out afterwards, but not removed.
