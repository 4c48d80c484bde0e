# Reviews

The three bugs below have been mended. So have three things that were put to the owner: a setting-aside that missed her list, a consultant's invitations outlasting her, and the words of the refusal that names a struck-out ruling. She has chosen to keep the rest as they are.

## 9 Jan 2027, at ec94931

**Tried,** on the built server and in Chromium:
- 300 random disputes of seven rulings, against a separate model. On 19 dates each, every ruling stood when it should, and its reason named all that held it down.
- Undo by three people at once, after a kill, and under an open correction form. In a scene, an undo whose reply is lost, and a page left open past midnight.
- Approving while the card changes, while another card arrives, and with a double click.
- A client's and a visitor's calls, and an assistant's invitations and changes of role.
- Half-typed dates, the years 0 and 9999, long and odd citations, and a phone's width.
- A second server on the same data, and a log that's cut short. Neither started.
- 400 notes on a dispute of 60 rulings that each name all the earlier ones. No call took 0.2 s, and the review page took up to 7 s.

### Bugs

**1. A restored note is shown as current with no review, if its ruling's date was corrected first.**
- Input: circular A is entered as starting on 1 Jan 2021, by mistake, and a note on it is published. An assistant enters High Court ruling H (1 Jan 2018), which can't yet name A, and Supreme Court ruling S (1 Jan 2019), which sets aside H. He corrects A's start to 1 Jan 2017, and then corrects H to set aside A. The consultant does nothing.
- Right answer: "Awaiting review" on every day from 1 Jan 2019. The last step takes away the note's support for 2018 and returns it from 2019. SPEC.md has a restored note wait for her. NOTES.md says that holds "in whatever order the rulings were entered", and "even if the loss and the return come in one change, as when a forgotten link is added". The program does give that answer if A is corrected first, and H is entered with its link, and then S.
- What it did: only 2019 and 2020 wait, and the note is current from 1 Jan 2021. Today a client reads "Current. Every ruling behind this note stands, and the consultant has reviewed it", above "Restored. It has stood again since 1 Jan 2019". The note is on her list, but with no days as "Not supported".
- A shorter way: publish the note, correct A's start as above, and enter a stay of A from 1 Mar to 15 Apr 2019. The note stays current from 2021.

**2. Typing a ruling's exact citation can fail to offer it, and Enter then picks another ruling.**
- Input: enter "Circular No. 1 of 2020" to "Circular No. 52 of 2020", in date order, and publish a note on No. 2. In a new High Court ruling of 2022, type "Circular No. 2 of 2020" under "Sets aside", press Enter, and save.
- Right answer: the ruling with just that citation is offered, and Enter doesn't take another in its place. No. 2 is then set aside, and its note is unsafe.
- What it did: it offered Nos. 52 down to 3, without No. 2, and didn't say that there were more. Enter picked No. 52, which was set aside, and the note stayed current. The only sign is the name on the chip.
- The wrong pick takes just two rulings. With "Circular 1/2019" and a later "Circular 11/2019", typing the first in full and pressing Enter picks the second.

### For the owner to decide
Each of these was seen, and may be deliberate.
- **A new setting-aside can miss her list.** A (2018) is set aside by H (2020), which is overturned in 2022, and she has approved that. An assistant enters J (2021), then K (2022), which overturns J, and then corrects J to set aside A. Clients read that A "was set aside by H and J", and the note stays current and isn't listed. README.md's proved rule allows that, but NOTES.md lists a note when "any ruling in its timeline is corrected". Undoing that correction does list the note, with the undo and no correction.
- **An assistant can change what a current note rests on.** Rewriting a ruling's citation and holding to say the opposite leaves its note "Current" until she looks. So does swapping the ruling that restored it (README.md, Limits).
- **An undo doesn't always give clients their old answer.** After a mistaken last day is undone, even by her, the note is "Awaiting review" where it was "Current" (NOTES.md, question 1).
- **An undo is refused if another ruling has since taken the old citation** (NOTES.md, question 2).
- **Citations go by spelling.** "Circular 1/2018" and "Circular No. 01/2018" both get in. "W.P. 123/2019" is refused as a copy of "W.P. 1, 23/2019" (README.md, Limits).
- **Only reordering a list counts as a correction.** Its line in the history has no detail, and it takes "Undo" away from the slip before it.
- **An unsaved new note stays in the browser after she signs out,** as plain text in its local storage. The page doesn't show it to the next person, but the browser's own tools do.

## 9 Jan 2027, a second look, at d09f249

The code is as it was for the review above, so its two bugs are still there.

**Tried,** on the built server and in Chromium:
- Two assistants correcting one list, with "Keep mine" and "Use theirs". Back and reload in half-filled forms, a new note in two tabs, and a note withdrawn while it's being edited. No typed text was lost without a notice that quoted it.
- A review card that turns from one kind into another just before her click, on the list and on the note's page.
- A slow line, no line, a restart under an open page, a hidden tab, bad addresses, and plain http on a local name.
- Joining with a taken or an invited address, a disabled client's reset link, a demotion or a disabling under an open page, Back after signing out, and a changed ADMIN_EMAIL.
- A mail relay that's down, stalls or refuses one address, with a restart meanwhile. A limit on the size of its files, where the save was refused and all 124 earlier ones were kept.
- The longest texts in Hindi and emoji, and a note on 100 rulings. With 2,000 rulings and 400 notes, each with the longest text, no key in a search took 0.7 s.

Backups weren't tried, since this toolchain can't run `stet deploy docker`.

### Bugs

**3. Putting a ruling back can go unseen, and her approval goes through on a card that says it was struck out.** It's a small one, since the days that she approves are right.
- Input: circular A (1 Jan 2018) has a note. High Court rulings H (1 Jan 2020) and J (1 Jan 2021) both set aside A. Supreme Court rulings S and K (both 1 Jan 2022) set aside H and J, one each. An assistant strikes out J. The consultant opens her list, where the note's last change is that he "struck out J". He presses "Put back" on J. A few seconds later she presses "Approve as current".
- Right answer: the card adds that J was put back, and she's asked to look again. NOTES.md has that among the rules that must always hold: "The consultant only approves what she saw. If a note, its support or a ruling behind it changes while she's looking, she's asked to look again."
- What it did: the card didn't change, the review was saved, and the note left her list. A client then reads "Current", and that A "was set aside by “H” and “J”", with J in the timeline. She had last been told that J was a mistake.
- It needs no race. A card that's fetched after a putting back of this kind also lists only the strike-out. README.md's proved rule allows this, as it does the first question in the review above.

### For the owner to decide
Each of these was seen, and may be deliberate.
- **A consultant's invitations outlast her.** A partner invites a second address as a consultant, and is then disabled. The link still works, and the new account can disable the first consultant. The only sign beforehand is an "Invited" row under People.
- **A circular can't be stayed before it starts.** If it starts on 1 Apr and a court stays it on 20 Mar, the stay is refused with that date, and with 1 Apr. Entered as 2 Apr, it leaves the note "Current" on 1 Apr (NOTES.md, Rulings).
- **Nothing reminds her when a date that she has seen arrives.** A note that's published during a stay turns "Current" when the stay's last day passes. One whose ruling has a last day turns "Unsafe". Her list stays empty for both (NOTES.md, "Publishing counts as a review").
- **A client isn't told when a starred note's advice changes.** After she edits "Charge 5%" to "Charge 18%", it's "Current" with no warning, on past dates too. Nor is there a warning once a withdrawn note has been published again.
- **"Put back" has no preview and doesn't ask.** One click made a note unsafe, and striking the ruling out again left it "Awaiting review".
- **A preview can be missing or out of date.** On a slow line, "Undo the correction" can be pressed before its preview has come, and nothing shows that one is due. Offline, a form that sets a ruling aside still says "No other ruling, and no published note, is affected", though the page does say that it couldn't be brought up to date.
- **A struck-out ruling still blocks a correction.** Moving A's start past that of a struck-out H is refused with "“H” sets this ruling aside from 1 Jan 2020", though H counts on no date and isn't listed among those that name A.
- **A reason can pair one ruling's date with another's name.** H sets A aside in 2019, J does too in 2023, and H is overturned in 2024. Clients read "It hasn't stood since 1 Jan 2019. It's set aside by “J”", with no word of H or of 2023.
- **A holding loses its line breaks on a note's page,** so a list of rates runs together.
