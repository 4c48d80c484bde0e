# Notes

## Open questions
The brief doesn't settle these. Each says what the app does for now.

1. **Can a ruling set aside one of the same rank?** It can, as when a circular replaces a circular. The app doesn't know about the size of a bench, or which state's High Court binds whom.
2. **Is the order of ranks right?** From the top: Supreme Court, High Court, Appellate Tribunal, Board circular, appellate advance ruling, advance ruling. Acts and notifications aren't rulings here.
3. **Can a ruling set aside one that starts on the same day?** No. "Earlier" means an earlier starting date, so two rulings can never defeat each other.
4. **Does setting a ruling aside reach back in time?** No. It counts from the later ruling's starting date, so an earlier date still shows the law as it stood then.
5. **Does the consultant's own entry need a review too?** It does. She may enter a ruling without thinking of every note that it restores.
6. **Who is a client?** Anyone who joins with an email address of their own. To have the office invite each client instead, change share/joining.stet.

## Rules that must always hold

### Who may see and do what
- A visitor sees nothing until they sign in.
- A **client** reads the published notes and the rulings, on any date that they choose, and stars the notes that matter to their shop.
- An **assistant** can also enter, correct and strike out rulings, read the office's history, and invite or disable clients.
- The **consultant** can also write, publish, review and withdraw notes, and give out roles.
- Only the consultant sees a draft.
- Only the office sees who entered what.
- Nobody sees or changes another person's stars.

### Rulings
- A ruling stands from its starting date, except on the days when a ruling that sets it aside stands. So it's restored when that ruling is itself overturned.
- A lower-ranked ruling never defeats a higher one, directly or through other rulings.
- A ruling only sets aside earlier ones.
- No ruling is in the library twice, and none is ever deleted.
- Every change to a ruling is in the history, under the name of whoever made it, and the history is never rewritten.

### Notes
- A note is supported only while all its rulings stand.
- A published note rests on at least one ruling.
- A client never sees a note as current on a day when it isn't supported. A loss of support shows at once, and waits for nobody.
- When an entry restores a note's support, clients don't see it as current until the consultant has reviewed it. Nothing that an assistant does makes a note current on a day when it wasn't.
- The consultant only approves what she saw. If a note or its support changes while she's looking, she's asked to look again.
