# Still the Same Robot

A test lab's record of the parts swapped in its prototype surgical robots, and of the bench tests that each swap has put out of date.

The **lead** lists the prototypes, their positions and the bench tests, and invites everyone else. **Engineers** plan a swap, see which tests it would force them to repeat, and record it by serial number. They open a test before they run it, and then enter its result. **Observers** read the record. [NOTES.md](NOTES.md) has the rules.

## Starting it

    ADMIN_EMAIL=you@example.com ADMIN_PASSWORD=… stet run --watch

Open http://127.0.0.1:8081, and sign in with those details as the first lead. The first screen says what to set up. Invitations go by mail, which `stet run` prints. The server also starts with no settings, though nobody can sign in until it has a lead. `stet run --watch` and the tests need Node 22.15 or later, and the page's tests need Chromium.

    stet prove              # proves the claims
    stet test --scripts     # runs the tests
    stet accept             # records the saved types, after they change

## What's proved

For every mutation, including any that's added later:

- No result is saved if a position that its test depends on was touched after the run was opened. “After” goes by swap numbers, and that each touch has a new swap's number is checked on every change.
- A pass that a swap has put out of date never stands again, whatever is refitted and however the test is edited.
- An observer can't change parts, swaps or runs, and only a lead changes prototypes, positions and tests.
- Only a run's opener enters its result, and only they or a lead abandon it or withdraw the result.
- A swap or a result is signed with its caller's account, and is never edited or deleted.

For the functions that decide:

- A run is judged to be a standing pass exactly when it passed, hasn't been withdrawn, and has had none of its positions touched. Those positions then hold the parts that they held when it was opened. Finding a test's latest result, which is the one to judge, is only tested.
- The check on a result accepts every run that's still open and has had none of its positions touched. That the result is then saved as it was typed is only tested.
- Recording a swap disturbs exactly the runs that the preview's rule picks out. Gathering the passes and runs to put to that rule is only tested.
- The log marks a lost pass as run again exactly when its test has a later result on that prototype that hasn't been withdrawn. “Later” goes by run numbers. The words that the page puts beside it are only tested.

## What's checked or tested

The server checks these on every change, and saves nothing if one fails: a part is in one place at a time, a position holds its own kind, no part moves without a new swap in the log, and only a lead sets someone else's name.

The rest is only tested. That includes turning a plan into changes, refusing a swap whose preview is out of date, leaving what's retired out of the tests to repeat, signing in, hiding email addresses and all that the page shows. One test plays generated days of work against a plain model of the lab. Others cover races, lost replies, crashes and a clock that's set back. src/widths.tests measures the overview in Chromium, with one to eight prototypes and twelve widths of window.

The app only knows what it's told. It can't see a swap that nobody records, or a reading that was taken before its run was opened.

## Reading the code

In src/, start with records.stet for the data, standing.stet for when a pass stands, and state.stet and rules.stet for what every change must keep. access.stet says who may do what. No table is private, since everyone with an account may read them all. plans.stet and impact.stet work out a swap and its cost. The screens are in site/src/.

The page uses Stet's look, data tables, icons, dialogs, toasts, tabs, menus and combobox. It leaves these parts:

- MultiSelect, for a test's positions. Checkboxes keep every position in view, and the costly mistake is to leave one out.
- A data table for the swap log, since each swap holds several lists.
- Sortable, since the order of positions and tests means nothing.
- Tooltips, since the reason for each status is written beside it, where it can be read on a tablet.
- Shortcuts, since no screen has enough commands to need them.

## Putting it online

For a hosting service, run `stet release --verify --target x86_64-linux-gnu` and then `stet deploy docker`, which adds a Dockerfile and out/backup. Ship everything in out/, and give it these settings. `stet doc DEPLOY BACKUPS` has the rest.
- HOST=0.0.0.0 serves other machines, and PORT is 8080 by default. HOSTS lists the names that people call it by, separated by commas, such as notes.example.com or a router's nas.lan or nas.fritz.box. The server refuses any other, apart from an address or a local name such as localhost.
- STET_BEHIND_PROXY=https says that a proxy in front of it handles TLS. With no proxy, as on a local network, set it to `none`. Passwords and cookies then travel unencrypted.
- DATA is the folder that it saves in, which has to be on a disk that lasts. After the first start, set DATA_THERE=1, so that it won't start empty if that disk is missing. Back it up with `out/backup --from FOLDER --to NEW_FOLDER`, and never with cp.
- ADMIN_EMAIL and ADMIN_PASSWORD add the first lead. Use an address that's yours, since its mail can reset the password. Leads can demote or disable each other. If none can sign in, a new address adds another.
- SMTP is the mail relay's HOST:PORT, and SMTP_LOGIN is user:password@HOST if it needs a login. MAIL_FROM is the sender's address, and SITE_URL is where a mail's links lead.
