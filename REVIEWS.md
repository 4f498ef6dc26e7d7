# Reviews

## 2027-01-09, at 12d3cb5

Two small bugs, both about text that can't be seen. I found no way to make a stale pass stand, get a late result in, keep an ended sign-off current, correct someone else's notes or lose a wording.

### Bugs

1. **A failed test can be waived with a waiver that's blank to the eye.**
   - Input: Leak has failed on P1. A lead opens P1's draft, pastes just U+200E (the left-to-right mark) as each waiver and as the purpose, and signs.
   - Right answer: it's refused, as a space or U+200B is. NOTES.md says that a purpose, a waiver or a reason “isn't blank”.
   - What happened: the sign-off was saved as “Current”, with nothing to read after “Purpose” or “Waiver:”. The server also took U+00AD as a waiver, and U+200E, U+00AD or U+3164 as a correction's reason.
2. **A name can be invisible, or a colleague's with an invisible ending.**
   - Input: under People, a lead renames Lee to just U+2800 (the blank Braille pattern), and Bo to “Ann” followed by U+2800. Ann already has an account.
   - Right answer: both are refused. NOTES.md says that a name is refused “if none of it can be seen”, and that no two people share one, whatever its hidden characters.
   - What happened: both were saved. People shows one row with no name, and two called “Ann”. Only a lead can do this.

### For the owner to decide

Each of these follows NOTES.md or README.md. I tried each, and it could mislead someone who relies on a sign-off.

1. **Notes corrected after signing.** Kim signs P1 with Brake's “Drift 2 mm”, and Ann corrects that to “Drift 20 mm, over the limit”. The sign-off still shows “Current” and “Drift 2 mm”, with no hint of the correction. This is the open question in NOTES.md. Should “Since it was signed” list it?
2. **A listed pass that's been withdrawn.** Kim signs P1 with Brake's run 1. Bo passes Brake again, and Ann withdraws run 1 with “Rig was broken”. The sign-off is current, and gives only run 1 and its notes, as “Pass stands”. Should it say that it now rests on another run?
3. **A fail can be kept out of the count.** If Ann withdraws her fail of Leak before the signing, it says “2 passed, 2 waived”, and Leak's row says “Withdrawn” without saying that it was a fail. If a lead instead retires Leak, signs and restores it, the sign-off is current with Leak as “Not covered”, while the overview shows both “Signed off” and Leak's “Failed”. Should a sign-off mention such a fail?
4. **A test that has changed since signing.** The lead changes Brake from “Hang 5 kg” to “Hang 50 kg” with “Earlier passes still count”, and adds a position that's empty on P1. The pass stands, as you decided, and the sign-off stays current without mentioning either change. Should it?

Two limits that you've already accepted are as README.md describes them. A Cyrillic “Аnn” can be invited beside Ann. An invitation from a lead who was demoted before senders were saved still let Kay in, as a lead.

### What I tried

All of it was on the built server, with Chromium for the page.

- 15,000 random steps by four people, against a model that I wrote from NOTES.md. They swapped, ran, corrected, withdrew, edited, retired, signed and revoked, with restarts. Every refusal, standing, preview, reason for a lost pass, wording and lapse that I compared agreed.
- A stranger, a disabled lead, a repeated call before and after a restart, 20 corrections at once, and eight kills while it was saving. No correction that had been acknowledged was lost or saved twice.
- Invitations to addresses that are taken, and starts with ADMIN_EMAIL set to an invited, a disabled and an engineer's address.
- On the page: double clicks, two windows on one result, two leads on one test, Back and reload with a form open, a change under an open draft or preview, and a result sent while the server was down.
- Notes of 4,000 and 4,001 emoji, and with blank lines, NUL or HTML. Serial numbers that end like a file's name, or are typed at a scanner's speed.
- 130 random sign-offs printed on A4, with long and corrected notes. No sheet ended with a heading.
- 8 prototypes, 120 positions and 300 tests, with names and notes at their longest. The calls that I timed took about 0.1 s at most, and the page signed a draft with 299 waivers.
- A lab saved by the first release, which opened with the same standings, and took a correction and a sign-off.

## 2027-01-09, a second look, at 8ddc458

Two small bugs, both in what the page draws. Neither loses data or changes how a test stands. The program is as it was for the review above, so that one's findings are still open.

### Bugs

1. **A name in Hebrew splits the date on a sign-off.**
   - Input: an engineer is called “דנה כהן”, and passes Brake on 10 January. Someone whose browser is set to British English opens the sign-off.
   - Right answer: the line has her name and then “10 Jan 2027, 01:25”, as it does for Ann. The name is allowed, and the sign-off has to say when the test was passed.
   - What happened: from left to right, it's drawn as “Revision 1 · 10 ·”, her name, and “Jan 2027, 01:25”. The day has left its date, and stands beside the revision. The text reads back in the right order, so only a picture shows it.
2. **Open runs leave the overview when no test is in use.**
   - Input: Ann opens Brake on P1, and Bo's swap interrupts it. The lead then retires every test.
   - Right answer: her run is still under “On the bench”. NOTES.md says that an interrupted run “stays on the overview until it's abandoned”.
   - What happened: “On the bench” is gone, and Ann is told “The lead hasn't listed the prototypes and their tests yet”. The server still has the run as open. A run that's under way disappears too.

### For the owner to decide

Each of these follows NOTES.md or README.md, and I tried each.

1. **A lead can sign in another lead's name, for good.** Kim renames Lee to “x” and herself to “Lee”, signs P1 off with a failed test waived, and puts both names back. The sign-off is current and says “Signed by Lee”, as does P1's list. Nothing that Lee can open shows that it was Kim. README.md says that leads are trusted with names, but elsewhere the true name returns once the renaming is undone, and here it never does. Should a sign-off also give its signer's name today, where that differs?
2. **A slip in a borrowed part's serial number leaves the lender signed off.** Bo moves E-2 from P2 to P1, and types “E2”. The preview says “New to the lab: E2. Check the spelling”, but doesn't mention E-2 or P2. Once he records it, P2 still shows E-2, “Pass stands” and “Signed off”, though it has no elbow motor. Should the preview name a known part that differs only in its punctuation?
3. **A fail followed by a pass on the same parts doesn't show in a sign-off.** Ann fails Reach with “Short by 9 mm”, and passes it straight afterwards, with no swap or edit between. The sign-off says “2 passed”, and has no word of the fail. Should it mention one on the parts that it lists? This goes with question 3 above.

### What I tried

All of it was on the built server, with Chromium for the page. I left what the first review covered.

- The planner, with `, : & % + #` in a serial number, an edit in the middle of one, Enter with the pointer over a suggestion, a trade that's then changed, and a plan of 960 steps opened from its address.
- Typing that outlasts a link, Back, a reload or a sign-in, also after the draft has changed. No waiver or note came back in the wrong field. A run that's interrupted or abandoned under its form quotes what was typed.
- Two people on one browser, Back after signing out, ten tabs following one swap, and a refusal behind an edit's preview.
- Every page of a prototype's and a part's swaps, odd pages and filters under Results, and punctuation in a filter under Parts. An overview of 150 tests, scrolled to its end at four widths, and printed.
- An old lab: 14,700 swaps, 28,400 runs, and 200 tests with 13 revisions each. It started in 0.4 s, and the calls that I timed took about 0.2 s at most. With its 15,650 parts and 120 positions of one kind, the planner took over half a second for each key. With 5,000 parts of five kinds, it took under 0.1 s.
- Each of the store's files cut short, changed or missing. The server kept the record, refused to start, or said what it had dropped. Also a second server on the same folder, a folder behind a link, and DATA_THERE.
- Invitations sent with the mail relay down, then a kill, with a bad address and a withdrawn one among them. Just the right two arrived, and worked. Two leads demoted each other at once 60 times, and one always stayed.
