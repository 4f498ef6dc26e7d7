# Notes

## Open questions about the spec

None.

## Rules that always hold

Who may do what:

1. Nobody sees anything without an account, and nobody gets one without a lead's invitation. Nobody joins on the invitation of someone who has stopped being a lead.
2. Everyone in the lab sees the whole record, and may preview a swap. Only leads see email addresses.
3. Only engineers and leads record swaps, keep the list of parts and run tests. An observer changes nothing in the record.
4. Only a lead changes the prototypes, the positions, the bench tests, people's accounts or anyone's name, even their own. Only a lead drafts, signs or revokes a sign-off.
5. Only the person who opened a run enters its result or corrects its notes, and only while they're an engineer or a lead. Only they or a lead abandon the run or withdraw its result.

Passes and runs:

6. A pass stands only while every position that its test has listed since its run was opened is untouched, and no later procedure has said that it must be repeated. Once it's out of date it stays so, whatever is refitted or edited.
7. A run with no result is interrupted by whatever would have put its pass out of date, and then never gets one.
8. A prototype has one run of a test under way at a time, so that test's results there come in the order of their runs' numbers.
9. A swap or an edit of a test ends exactly the passes, the runs and the sign-offs that its preview listed, retired or not, on every prototype. Its entry lists the same. If the preview has changed by the time that it's confirmed, nothing is saved.
10. The app never tells anyone to repeat a test that's retired or on a retired prototype, and a withdrawn result never counts as a repeat.

The record:

11. All prototypes have the same positions and tests. A part is in one place at a time, and only in a position for its kind.
12. No part goes in or comes out without a swap in the log, and each change that a swap lists has touched its position. A swap says who recorded it and when. It counts from then, and can't be dated earlier.
13. No swap, result or revision of a test is ever edited or deleted, or put in someone else's name. So a correction is added beside its result, and the run's record has the first notes and then each correction in order, with its words, its reason, who made it and the server's time.
14. A correction changes only the notes. The result keeps its verdict, its revision, its engineer and its time, every test stands as it did, and no sign-off lapses.
15. A saved lab still opens, even with a purpose, a waiver or a reason that would now be refused.

Sign-offs:

16. A sign-off says just what its signer saw, with every name and each result's notes as they were, and is never changed or deleted. If the draft has changed by the time that it's signed, nothing is saved.
17. Every test in a sign-off had a standing pass or its own waiver, and at least one had a pass. Its prototype was in use, with no run under way.
18. A current sign-off lists the parts now fitted. It's current exactly until the first of these, and then lapsed for good:
    - A swap touches any position on its prototype.
    - A test that it lists as passed is left without a standing pass there, even if that test has been retired.
    - A fail of any test is entered there.
    - The prototype is retired.
    - A lead revokes it, with a reason.
19. A sign-off tells its reader of just those of its results that have been corrected since it was signed.

The screens:

20. Nothing in the overview's table is cut off or out of reach, with one to eight prototypes in a window from 390 to 1920 pixels wide. On every screen, any name that's allowed wraps, and is shown in full. None moves the words or figures around it, on any screen or in print.

## Other rules that a user would notice

Swaps and parts:

- Taking a part from another prototype leaves its position there empty, unless the same swap fills it. That prototype loses passes too.
- Fitting the part that's already there records that it was taken out and put back, which touches the position. A mistaken swap is corrected by another swap.
- A serial number has up to 40 letters, digits and `- . _ /`, and begins with a letter or a digit. Its case and any spaces around it don't matter.
- A swap adds an unknown serial number to the parts, and its preview says so. The preview also names every known part that it looks like, of any kind. It gives each one's position and prototype before the swap, or says that it's not fitted, or retired.
- A preview's heading counts only the passes of tests in use on prototypes in use. Retired ones follow under a heading of their own. If there are only those, it says “No test would have to be repeated”, and if there are none at all, “No pass would go out of date”.

Edits of a test:

- A changed procedure is saved only once the lead has chosen “Earlier passes still count” or “Earlier passes must be repeated”. Edits from before there was a choice count as the first.
- An edit that would end a standing pass or interrupt a run is previewed as a swap is, and the lead confirms it or goes back. What's retired is set apart, going by how the edit leaves the test. An edit that costs nothing is saved at once.
- A test's screen lists its revisions, newest first, with who made each and when, what changed, the choice about earlier passes and what it cost. Renaming or retiring a test isn't a revision. One from before this was saved says what wasn't recorded.

What a swap or an edit cost:

- A pass that's out of date, or a run that's interrupted, is put down to the swap or the revision that ended it, and only that one's entry lists it. Any later ones are counted after it.
- Beside each pass that it cost, an entry says “Run again since” if the test has a later result on that prototype, pass or fail. Otherwise it says “To repeat”. Rule 10 has the exceptions.

Runs and results:

- A test can't be opened while a position that it depends on is empty. If the lead adds an empty position to a test, its passes stand until that position is touched.
- An interrupted run doesn't hold up the next. Until it's abandoned, it's listed on the overview whenever at least one test and one prototype are in use.
- The latest result counts, so a fail ends an earlier pass. A fail stays a fail after a swap or an edit, until the test is run again.
- A mistaken result is withdrawn, with a reason, and stays in the record. That doesn't bring back the result before it, which stays superseded.
- The notes of any pass or fail can be corrected, as often as needed, even if it's out of date or superseded, or its test or prototype is retired. A withdrawn result's can't, and a run with no result has none.
- Corrected notes have up to 4,000 characters, and may be empty. They're refused if they're just what the notes already say, though any difference counts, even a space. If the notes were corrected in another window meanwhile, the form shows that before it saves.
- The latest correction's words are the result's notes. The run's screen, a draft and the sign-off made from it show them marked “Corrected”, with that correction's time, even if they're empty or the same as the first.

Retiring:

- Prototypes, positions, tests and parts are retired and never deleted, and can be restored.
- No run is opened on a retired prototype or of a retired test, though one that's under way may finish. A retired prototype can give up its parts, but gets no others, so the planner offers only “Take out” there, and a preview offers it none in return.
- A position can't change its kind while it holds a part. It can't be retired while it holds one, or while a test that's in use depends on it.
- A part can't be retired while it's fitted, or fitted while it's retired.

Sign-offs:

- A draft lists every position in use with its part, and every test in use with how it stands and its latest result, even one that's been withdrawn. A new name for anything in it is a change to it, and so is a correction of a result that it lists.
- A run under way stops a sign-off even if its test is retired. An interrupted run doesn't.
- A test whose pass stands can't be waived. A waived test stays “Waived” whatever happens to it, and only its fail ends the sign-off. Passing a test again doesn't end one, and nor does withdrawing the older pass then.
- Under its purpose, a sign-off counts its tests as they stood when it was signed, as in “3 passed, 3 waived (1 of them failed)”, and leaves out any part that's zero. A fail that had been withdrawn isn't counted as failed.
- Sign-offs are numbered from 1 across the lab, and a prototype may have several that are current. The overview marks a prototype that has one, and its screen lists its own, newest first.
- Entering a fail, withdrawing a result and retiring a prototype have no preview of the sign-offs that they end. Only a current sign-off can be revoked.
- A sign-off's screen shows the one event that ended it, with who and when, each position touched since with its part then and now, and each test in use that it doesn't list as “Not covered”. It prints whole on A4, with no menus or buttons, and no sheet ends with a heading. It gives the time at which the server last worked out its status.
- A result that's been corrected since is listed once under “Since it was signed”, in the order of the sign-off's tests, with its test, a link to its run, its notes as they now read or “No notes”, and its latest correction's reason, author and time. That includes a waived test's result, notes that were changed back, and a lapsed sign-off.
- Where a signer's name today differs from the signed one, “Since it was signed” says “The signer is now called” and that name. So does the prototype's list of sign-offs, under the signed name.

Names and other text:

- No two prototypes share a name, whatever its case, the spaces around its words or any hidden characters. The same goes for positions, tests and people. A name is refused if none of it can be seen, or if it has a control that reorders text.
- Renaming anything, or anyone, changes how the whole record shows it, apart from what a sign-off's signer signed. The rest of that screen, and a preview or an entry that lists the sign-off, use today's names.
- A purpose, a waiver or a reason has 1 to 200 characters, and is refused if none of it can be seen. Otherwise it's saved as it's typed, with any hidden characters.

The overview:

- In a window 800 high and at least 820 wide, the first row of its table shows without scrolling, with up to eight prototypes. Each prototype's card, with its tally, and the open runs come after the table, except on a phone.
- Where the prototypes don't all fit in the table, it scrolls sideways and says so, and the tests' names stay in view. It's then no taller than the window. On a phone, each test is a card.

Accounts:

- A lead whom ADMIN_EMAIL adds is called “Lab lead”, or “Lab lead 2” and so on if that's taken, until they give their name.
- An invitation belongs to whoever last sent it. Disabling or demoting that lead withdraws it for good, which frees its name and its address. Asking for a forgotten password doesn't change whose it is.
- An invitation from before senders were saved ends when any lead is disabled or demoted, even one who is only invited. It also ends when the server starts, if a lead is already disabled.
