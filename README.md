# Imprimatur

A web app that shows whether a textbook edition can be printed, and which picture licenses are holding it back.

- **Rights staff** list owners, pictures and licenses. For each owner they see what's needed across all the blocked runs, and get a letter that asks for it. A register shows which licenses are running out.
- **Production editors** choose an edition's pictures, and propose a run for a country and a date. It's either cleared for recording, or its blocking pictures are listed by owner, with what each license lacks. A recorded run has a printable record and a list of credits.
- **Readers** can look, and check whether a run would clear.
- **Admins** can do everything, and invite the rest. Any admin can demote or disable another.

NOTES.md has the rules, and the questions that the brief leaves open.

## Starting it

    ADMIN_EMAIL=you@example.com ADMIN_PASSWORD=choose-a-password stet run --watch

Then open http://127.0.0.1:8081 and sign in. The server starts without those settings too, but has no accounts until it's given them once. `stet run` prints invitations in place of mailing them. It needs Node 22.15 or later, and so do the tests.

    stet prove --thorough              # proves the claims
    stet test --thorough --scripts     # runs the tests, which also need Chromium and Python 3

## What's proved
About every change that the server can make, so for any order of editors and rights staff (src/state.stet). Each is also checked before a change is saved.

- A run is only recorded with one license for each of its edition's pictures. That license is for that picture, isn't withdrawn, includes the country and the date, and is charged all of the copies.
- A license's count is the sum of the copies charged to it by every edition, and never exceeds its limit.
- No amendment or deletion of a license leaves a recorded run uncovered.
- A recorded run can only be canceled, and copies only come back from a run that's canceled. That they all come back is only tested.
- Each kind of record is only changed by a role that may change it, and no run is recorded after its date. That the table of roles lets each do its job, and just when a day ends, are only tested.
- An owner isn't deleted while it has pictures, a picture while it has a license or an edition, or an edition while it has runs.

About the verdict (src/clearance.stet and src/verdicts.stet). Fetching the licenses that it's given, and wording and drawing its answer, are only tested.

- A run is cleared exactly when its date hasn't passed, its edition has pictures, and each of them has a single license that covers all of it.
- Every picture that has no such license is listed under its own owner, and no other is listed. That each is listed just once is only tested.

About fees and notes (src/access.stet).

- Only one function can read them, and only when it's given the role of rights staff or an admin. That it's given the caller's own role, and that no reply gives one away, is only tested.

The proofs take Stet's store at its word, including that it makes changes one at a time.

## What's only tested
Everything on the page; that a cleared run can really be recorded; which license is used when several would do; statuses, letters and the spreadsheet; and accounts. Scenes cover editors who race, screens that are out of date, lost replies, crashes, dates that pass, and each role calling every export. test/large_catalog.py races twenty runs on the built server, with 2,000 pictures.

## Finding your way
Start at src/clearance.stet, which is the brief's rule. src/rows.stet has what's saved, src/state.stet the rules about it, and src/ledger.stet records runs. The page starts in site/src/app.stet. src/sample_press.tests fills a scene with a small catalog, for screenshots.

The page uses Stet's look, data tables, dialogs, tabs, menus, toasts, tooltips, comboboxes, uploads and zoomable. It leaves these:

- A data table for blocking pictures, since each has a row for every one of its licenses, and none should be hidden by a filter or a page.
- A data table's selection for choosing pictures, since a new search drops the ticks.
- sortable, panes and tree_view, since an edition's pictures have no order, and each screen is one flat list or record.
- shortcuts, since no action is frequent enough to need a key.

Lists are sent whole and paged in the browser, which suits a catalog of a few thousand pictures.

## Putting it online
Stet's pages are experimental, and `stet doc KNOWN.pages` lists their known bugs.

For a hosting service, run `stet release --verify --target x86_64-linux-gnu` and then `stet deploy docker`, which adds a Dockerfile and out/backup. Ship everything in out/, and give it these settings. `stet doc DEPLOY BACKUPS` has the rest.
- HOST=0.0.0.0 serves other machines, and PORT is 8080 by default. HOSTS lists the names that people call it by, separated by commas, such as notes.example.com or a router's nas.lan or nas.fritz.box. The server refuses any other, apart from an address or a local name such as localhost.
- STET_BEHIND_PROXY=https says that a proxy in front of it handles TLS. With no proxy, as on a local network, set it to `none`. Passwords and cookies then travel unencrypted.
- DATA is the folder that it saves in, which has to be on a disk that lasts. After the first start, set DATA_THERE=1, so that it won't start empty if that disk is missing. Back it up with `out/backup --from FOLDER --to NEW_FOLDER`, and never with cp.
- ADMIN_EMAIL and ADMIN_PASSWORD add an admin. Use an address that's yours, since its mail can reset the password. If no admin can sign in, a new address adds another.
- SMTP is the mail relay's HOST:PORT, and SMTP_LOGIN is user:password@HOST if it needs a login. MAIL_FROM is the sender's address, and SITE_URL is where a mail's links lead.
