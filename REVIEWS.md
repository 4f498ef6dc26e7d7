# Reviews

## 2027-01-09, at 12d3cb5

Two small bugs, both about text that can't be seen. I found no way to make a stale pass stand, get a late result in, keep an ended sign-off current, correct someone else's notes or lose a wording.

### Bugs

1. **A failed test can be waived with a waiver that's blank to the eye.**
   - Input: Leak has failed on P1. A lead opens P1's draft, pastes just U+200E (the left-to-right mark) as each waiver and as the purpose, and signs.
   - Right answer: it's refused, as a space or U+200B is. NOTES.md says that a purpose, a waiver or a reason “isn't blank”.
   - What happened: the sign-off was saved as “Current”, with nothing to read after “Purpose” or “Waiver:”. The server also took U+00AD as a waiver, and U+200E, U+00AD or U+3164 as a correction's reason.
2. **A name can be invisible, or a colleague's with an invisible ending.**
   - Input: under People, a lead renames Lee to just U+2800 (the blank Braille pattern), and Bo to “Ann” followed by U+2800. Ann already has an account.
   - Right answer: both are refused. NOTES.md says that a name is refused “if none of it can be seen”, and that no two people share one, whatever its hidden characters.
   - What happened: both were saved. People shows one row with no name, and two called “Ann”. Only a lead can do this.

### For the owner to decide

Each of these follows NOTES.md or README.md. I tried each, and it could mislead someone who relies on a sign-off.

1. **Notes corrected after signing.** Kim signs P1 with Brake's “Drift 2 mm”, and Ann corrects that to “Drift 20 mm, over the limit”. The sign-off still shows “Current” and “Drift 2 mm”, with no hint of the correction. This is the open question in NOTES.md. Should “Since it was signed” list it?
2. **A listed pass that's been withdrawn.** Kim signs P1 with Brake's run 1. Bo passes Brake again, and Ann withdraws run 1 with “Rig was broken”. The sign-off is current, and gives only run 1 and its notes, as “Pass stands”. Should it say that it now rests on another run?
3. **A fail can be kept out of the count.** If Ann withdraws her fail of Leak before the signing, it says “2 passed, 2 waived”, and Leak's row says “Withdrawn” without saying that it was a fail. If a lead instead retires Leak, signs and restores it, the sign-off is current with Leak as “Not covered”, while the overview shows both “Signed off” and Leak's “Failed”. Should a sign-off mention such a fail?
4. **A test that has changed since signing.** The lead changes Brake from “Hang 5 kg” to “Hang 50 kg” with “Earlier passes still count”, and adds a position that's empty on P1. The pass stands, as you decided, and the sign-off stays current without mentioning either change. Should it?

Two limits that you've already accepted are as README.md describes them. A Cyrillic “Аnn” can be invited beside Ann. An invitation from a lead who was demoted before senders were saved still let Kay in, as a lead.

### What I tried

All of it was on the built server, with Chromium for the page.

- 15,000 random steps by four people, against a model that I wrote from NOTES.md. They swapped, ran, corrected, withdrew, edited, retired, signed and revoked, with restarts. Every refusal, standing, preview, reason for a lost pass, wording and lapse that I compared agreed.
- A stranger, a disabled lead, a repeated call before and after a restart, 20 corrections at once, and eight kills while it was saving. No correction that had been acknowledged was lost or saved twice.
- Invitations to addresses that are taken, and starts with ADMIN_EMAIL set to an invited, a disabled and an engineer's address.
- On the page: double clicks, two windows on one result, two leads on one test, Back and reload with a form open, a change under an open draft or preview, and a result sent while the server was down.
- Notes of 4,000 and 4,001 emoji, and with blank lines, NUL or HTML. Serial numbers that end like a file's name, or are typed at a scanner's speed.
- 130 random sign-offs printed on A4, with long and corrected notes. No sheet ended with a heading.
- 8 prototypes, 120 positions and 300 tests, with names and notes at their longest. The calls that I timed took about 0.1 s at most, and the page signed a draft with 299 waivers.
- A lab saved by the first release, which opened with the same standings, and took a correction and a sign-off.
