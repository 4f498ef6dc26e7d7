# Notes

## Open questions about the spec

- **Can a swap be dated earlier than it's recorded?** Here it can't: it counts from when it's recorded. Recording one late can put a good pass out of date, and until it's recorded the app shows passes that it shouldn't.
- **What happens to a pass when the lead edits its test?** Here it depends on every position that the test has listed since its run was opened. So adding a position can put it out of date, and dropping one never revives it. A new procedure leaves passes standing. To have them all repeated, the lead retires the test and adds another.
- **Do all prototypes have the same positions and tests?** Here they do.

## Rules that always hold

Who may do what:

1. Nobody sees anything without an account, and nobody gets one without a lead's invitation.
2. Everyone in the lab sees the whole record, and may preview a swap. Only leads see email addresses.
3. An observer changes nothing in the record.
4. Only engineers and leads record swaps, keep the list of parts and run tests.
5. Only a lead changes the prototypes, the positions, the bench tests and people's accounts.
6. Only the person who opened a run enters its result. Only they or a lead abandon it or withdraw its result.

Passes:

7. A pass stands only while every position that it depends on is untouched.
8. A pass that's out of date stays so. Refitting the old part doesn't revive it, and nor does editing the test.
9. A result is refused if someone swapped a relevant part after the engineer opened the test.
10. A swap's preview lists exactly the passes that it would put out of date, on every prototype that it touches. If the preview has changed by the time that the swap is sent, nothing is recorded.

The record:

11. A part is in one place at a time, and only in a position for its kind.
12. No part goes in or comes out without a swap in the log, which says who recorded it and when.
13. No swap or result is ever edited or deleted, or put in someone else's name.

## Other rules that a user would notice

- Taking a part from another prototype leaves its position there empty, unless the same swap fills it. That prototype loses passes too.
- Fitting the part that's already there records that it was taken out and put back, which touches the position.
- A mistaken swap is corrected by another swap. The passes that it put out of date still have to be repeated.
- A serial number has up to 40 letters, digits and `- . _ /`, and begins with a letter or a digit. Its case and any spaces around it don't matter.
- A swap adds an unknown serial number to the parts, and its preview says so.
- A test can't be opened while a position that it depends on is empty. If the lead adds an empty position to a test, its passes stand until that position is touched.
- A prototype has one run of a test under way at a time. A run that a swap has interrupted doesn't hold up the next, and stays on the overview until it's abandoned.
- The latest result counts, so a fail ends an earlier pass. A fail stays a fail after a swap, until the test is run again.
- A mistaken result is withdrawn, with a reason, and stays in the record. That doesn't bring back the result before it.
- A swap's entry in the log lists the passes that it cost when it was recorded. One that was already out of date isn't listed again, and nor is one that's lost to a later edit of its test.
- Prototypes, positions, tests and parts are retired and never deleted, and can be restored.
- No run is opened on a retired prototype or of a retired test, though one that's under way may finish. A retired prototype can give up its parts, but gets no others.
- A position can't change its kind while it holds a part. It can't be retired while it holds one, or while a test that's in use depends on it.
- A part can't be retired while it's fitted, or fitted while it's retired.
- No two prototypes share a name, whatever its case. The same goes for positions, tests and people.
- Renaming anything, or anyone, changes how the whole record shows it.
