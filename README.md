# Still the Same Robot

This is a web app for a test lab whose engineers share a few prototype surgical robots, and often trade parts between them. It records each swap, and shows which bench tests the swap has put out of date. A pass stands only while every position that it depends on is untouched, and putting the old part back doesn't revive it.

A **lead** lists the prototypes, their positions and the bench tests, and invites everyone else. **Engineers** preview and record swaps, run tests, and correct any slips in their notes. **Observers** read the record. Before a trial, a lead **signs off** a prototype, which fixes a printable copy of its parts and its results, with a waiver for each test that has no standing pass. The sign-off lapses if the prototype is then touched, fails a test or loses a pass. [NOTES.md](NOTES.md) has the rules in full.

## Trying it

You need Stet, and Node 22.15 or later. Run this in the project's folder:

    ADMIN_EMAIL=lead@example.com ADMIN_PASSWORD=a-password stet run --watch

Open http://127.0.0.1:8081, and sign in with that address and password. You're the lab's first lead, and can do all that an engineer can.

1. Under **Setup**, add a prototype called P1, and a position called Elbow motor whose kind is Motor.
2. Under **Tests**, add a test called Brake, and tick Elbow motor as what it depends on.
3. On the **Overview**, press **Plan a swap**. Type E-1 beside Elbow motor, give a reason, and press **Record the swap**. P1 now has a motor.
4. Back on the Overview, press **Run** beside Brake, choose **Pass**, and press **Enter the result**. The Overview now says “Pass stands”.
5. Plan another swap, and type E-2. The preview says “1 test would have to be repeated”, and names Brake on P1. Nothing has changed yet.
6. Give a reason, and record the swap. The Overview now says “Out of date”, with “Elbow motor, swap 2” as the cause. It still says so if you fit E-1 again.

To bring in a colleague, invite them under **People**. `stet run` prints the mail with their link, in place of sending it.

## What's proved

`stet prove` proves these for every change that the server saves, including any kind that's added later:

- A part goes in or comes out only with a swap that says so. That ends each earlier pass that depends on that position of that prototype, and interrupts each such run. No result is saved for an interrupted run.
- A pass that has stopped standing never stands again.
- A new sign-off has its prototype's parts and latest results, with a standing pass or a waiver for each test in use. It lapses at the first event in rule 18 of NOTES.md, and for no other reason.
- Each swap, result, correction, new revision of a test, sign-off and lapse is saved with its author's account and the server's time, and is never edited or deleted. A correction changes only the notes.
- An observer can't change parts, swaps, runs or notes. Only a lead changes prototypes, positions and tests, renames a person or signs off. Only the person who opened a run enters its result, and only whoever entered a result corrects its notes.

It proves these for the calls that the server has today:

- A result is accepted exactly when its run is open and uninterrupted, and it comes from the engineer or lead who opened it.
- The overview, and the screens of a prototype, a test and a run, are told rightly whether a result is “Pass stands”, “Out of date” or “Failed”.
- A swap or an edit of a test is saved only with a preview that lists exactly the passes, the runs and the sign-offs that it ends. Its entry lists the same.
- A sign-off is saved only if its draft is still true. Its screen is sent what was signed, any lapse, and just those of its results that have been corrected since.

The `claim` lines in src/ have the exact statements, and some smaller ones. The proofs take Stet's store at its word. Several also need the saved rows to agree with each other, as src/invariants.stet sets out. Every change is proved to keep them so, and the server won't start on another release's rows if they don't.

## What's only tested

Everything else is only tested. These are the gaps that matter most:

- The proofs end at the server's reply. They don't cover what the page draws, or that it sends the preview or the draft that it showed.
- Apart from entering a result, they don't show that a fair request is accepted. The other proofs would hold if every request were refused.
- They don't show that an edit of a test, a correction or a serial number is saved as it was typed.
- They go by accounts and numbers, and leave out most details of a screen, such as people's names, whether a list is whole and in order, and which swap or revision is blamed for a lost pass.
- They rely on the server's own code to say which tests a sign-off lists as passed, and which text can be seen.
- They leave out signing in, invitations, who may change an account, hiding email addresses, what retiring something forbids, the warning about a mistyped serial number, and which spellings count as the same name.

The server also checks a few rules on every change, and saves nothing if one fails. A part is in one place at a time, a position holds its own kind, each waiting invitation's sender is still a lead, only a lead gives a name, and no name is given twice.

`stet test --scripts` runs the tests, which need Chromium. They play generated days of work against a plain model of the lab, have three people act at once, try every route in every role, and break the store's rules on purpose. They also lose replies, crash the server, set its clock back and open a lab that an earlier release saved. Races are tried in a sample of their orders and timings. Layout and printing are measured in Chromium, and in no other browser.

## Limits

A sign-off doesn't mention:

- a pass that it lists which was withdrawn after a newer one
- a fail from before the signing that was superseded or withdrawn, or whose test was retired
- an edit of a test that let its pass stand

A preview names a known part only if its serial number is the same as the new one once `- . _ /` are left out of both. No other slip is caught, such as a wrong, missing or swapped digit, or “O” for “0”. The warning doesn't stop the swap, and if it's recorded as typed, the prototype that lent the part still shows it.

While every test or every prototype is retired, the overview lists no open runs. They're still under Results.

Something that was saved with a name that's now refused has to be renamed when it's next edited.

Leads are trusted with names. They can rename anyone under People, which leaves no trace, and changes the name on all that person has signed, apart from in the sign-offs already made. Those add the signer's name today where it differs, so one that was signed in a colleague's name shows that once the names are put back. Letters that look alike, such as the Latin and the Cyrillic “A”, aren't detected.

An invitation from before the app saved who sent each one can outlast its sender's demotion, if that came before the upgrade, since nothing records that they were a lead. It works until its week is up, or until any lead is disabled or demoted. To end one sooner, withdraw what says “Invited” under People.

The app only knows what it's told. It can't see a swap that nobody records, or a reading that was taken before its run was opened. A printed sign-off gives its status only as of the time on it.

## Reading the code

The server is in src/, and the page is in site/src/. The page is built from Stet's own parts, but leaves MultiSelect, the diff view and in places the data table, since they would hide what has to be seen or printed whole. Read the server in this order:

1. records.stet has the rows that are saved, and standing.stet says when a pass stands.
2. swaps.stet, runs.stet, test_edits.stet and sign_offs.stet make the main changes, and access.stet says who may make them.
3. impact.stet works out what a swap or an edit would end, and costs.stet shows that in a preview or an entry.
4. state.stet and the folder rules/ have what every change must keep, and invariants.stet has what's true of the rows as a whole.

A file's tests are beside it, under the same name, and the other .tests files are named for their subjects. [AGENTS.md](AGENTS.md) says where their labs, their steps and the model are, and how to make a change.

## Putting it online

For a hosting service, run `stet release --verify --target x86_64-linux-gnu` and then `stet deploy docker`, which adds a Dockerfile and out/backup. Ship everything in out/, and give it these settings. `stet doc DEPLOY BACKUPS` has the rest.
- HOST=0.0.0.0 serves other machines, and PORT is 8080 by default. HOSTS lists the names that people call it by, separated by commas, such as notes.example.com or a router's nas.lan or nas.fritz.box. The server refuses any other, apart from an address or a local name such as localhost.
- STET_BEHIND_PROXY=https says that a proxy in front of it handles TLS. With no proxy, as on a local network, set it to `none`. Passwords and cookies then travel unencrypted.
- DATA is the folder that it saves in, which has to be on a disk that lasts. After the first start, set DATA_THERE=1, so that it won't start empty if that disk is missing. Back it up with `out/backup --from FOLDER --to NEW_FOLDER`, and never with cp.
- ADMIN_EMAIL and ADMIN_PASSWORD add the first lead. The server starts without them, but nobody can sign in until it has a lead. Use an address that's yours, since its mail can reset the password. Leads can demote or disable each other. If none can sign in, a new address adds another.
- SMTP is the mail relay's HOST:PORT, and SMTP_LOGIN is user:password@HOST if it needs a login. MAIL_FROM is the sender's address, and SITE_URL is where a mail's links lead.
