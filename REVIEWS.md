# Reviews

## 9 Jan 2027, at ec94931

**Tried,** on the built server and in Chromium:
- 300 random disputes of seven rulings, against a separate model. On 19 dates each, every ruling stood when it should, and its reason named all that held it down.
- Undo by three people at once, after a kill, and under an open correction form. In a scene, an undo whose reply is lost, and a page left open past midnight.
- Approving while the card changes, while another card arrives, and with a double click.
- A client's and a visitor's calls, and an assistant's invitations and changes of role.
- Half-typed dates, the years 0 and 9999, long and odd citations, and a phone's width.
- A second server on the same data, and a log that's cut short. Neither started.
- 400 notes on a dispute of 60 rulings that each name all the earlier ones. No call took 0.2 s, and the review page took up to 7 s.

### Bugs

**1. A restored note is shown as current with no review, if its ruling's date was corrected first.**
- Input: circular A is entered as starting on 1 Jan 2021, by mistake, and a note on it is published. An assistant enters High Court ruling H (1 Jan 2018), which can't yet name A, and Supreme Court ruling S (1 Jan 2019), which sets aside H. He corrects A's start to 1 Jan 2017, and then corrects H to set aside A. The consultant does nothing.
- Right answer: "Awaiting review" on every day from 1 Jan 2019. The last step takes away the note's support for 2018 and returns it from 2019. SPEC.md has a restored note wait for her. NOTES.md says that holds "in whatever order the rulings were entered", and "even if the loss and the return come in one change, as when a forgotten link is added". The program does give that answer if A is corrected first, and H is entered with its link, and then S.
- What it did: only 2019 and 2020 wait, and the note is current from 1 Jan 2021. Today a client reads "Current. Every ruling behind this note stands, and the consultant has reviewed it", above "Restored. It has stood again since 1 Jan 2019". The note is on her list, but with no days as "Not supported".
- A shorter way: publish the note, correct A's start as above, and enter a stay of A from 1 Mar to 15 Apr 2019. The note stays current from 2021.

**2. Typing a ruling's exact citation can fail to offer it, and Enter then picks another ruling.**
- Input: enter "Circular No. 1 of 2020" to "Circular No. 52 of 2020", in date order, and publish a note on No. 2. In a new High Court ruling of 2022, type "Circular No. 2 of 2020" under "Sets aside", press Enter, and save.
- Right answer: the ruling with just that citation is offered, and Enter doesn't take another in its place. No. 2 is then set aside, and its note is unsafe.
- What it did: it offered Nos. 52 down to 3, without No. 2, and didn't say that there were more. Enter picked No. 52, which was set aside, and the note stayed current. The only sign is the name on the chip.
- The wrong pick takes just two rulings. With "Circular 1/2019" and a later "Circular 11/2019", typing the first in full and pressing Enter picks the second.

### For the owner to decide
Each of these was seen, and may be deliberate.
- **A new setting-aside can miss her list.** A (2018) is set aside by H (2020), which is overturned in 2022, and she has approved that. An assistant enters J (2021), then K (2022), which overturns J, and then corrects J to set aside A. Clients read that A "was set aside by H and J", and the note stays current and isn't listed. README.md's proved rule allows that, but NOTES.md lists a note when "any ruling in its timeline is corrected". Undoing that correction does list the note, with the undo and no correction.
- **An assistant can change what a current note rests on.** Rewriting a ruling's citation and holding to say the opposite leaves its note "Current" until she looks. So does swapping the ruling that restored it (README.md, Limits).
- **An undo doesn't always give clients their old answer.** After a mistaken last day is undone, even by her, the note is "Awaiting review" where it was "Current" (NOTES.md, question 1).
- **An undo is refused if another ruling has since taken the old citation** (NOTES.md, question 2).
- **Citations go by spelling.** "Circular 1/2018" and "Circular No. 01/2018" both get in. "W.P. 123/2019" is refused as a copy of "W.P. 1, 23/2019" (README.md, Limits).
- **Only reordering a list counts as a correction.** Its line in the history has no detail, and it takes "Undo" away from the slip before it.
- **An unsaved new note stays in the browser after she signs out,** as plain text in its local storage. The page doesn't show it to the next person, but the browser's own tools do.
