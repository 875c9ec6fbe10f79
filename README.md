# Imprimatur

A web app that shows whether a textbook edition can be printed, and which picture licenses are holding it back.

- **Rights staff** list owners, pictures and licenses. For each owner they see what's needed across all the blocked runs, and get a letter that asks for it. A contract for many pictures is entered once, as an agreement, and is amended or withdrawn as a whole. A register shows which licenses are running out. They also enter how many copies the printer delivered, which a run then counts as, and settle the warnings on a run that has been printed.
- **Production editors** choose an edition's pictures, and propose a run for a country and a date. It's either cleared for recording, or its blocking pictures are listed by owner, with what each license lacks. A recorded run has a printable record and a list of credits.
- **Readers** can look, and check whether a run would clear.
- **Admins** can do everything, and invite the rest. Any admin can demote or disable another.

NOTES.md has the rules.

## Starting it

    ADMIN_EMAIL=you@example.com ADMIN_PASSWORD=choose-a-password stet run --watch

Then open http://127.0.0.1:8081 and sign in. The server starts without those settings too, but has no accounts until it's given them once. `stet run` prints invitations in place of mailing them. It needs Node 22.15 or later, and so do the tests.

    stet prove --thorough              # proves the claims
    stet test --thorough --scripts     # runs the tests, which also need Chromium and Python 3

## Data from an earlier release
Earlier data doesn't say when an edition or a license changed. So **a run whose date passed before the upgrade keeps the warnings that its edition and licenses give at the upgrade.** Some of those may be about changes that were made after printing, and rights staff can settle them.

Runs that were recorded earlier show each picture's owner as it is today. Licenses that were entered twice still work, and are marked "Entered twice?". Earlier licenses are single, and one joins an agreement that's entered with its reference and terms. Earlier runs count as their order until they're given a figure. Going back to an earlier release takes a backup.

## What's proved
About every change that the server can make, so for any order of editors and rights staff (src/state.stet). Each but the last is also checked before a change is saved.

- A run is only recorded with one license for each of its edition's pictures. That license is for that picture, isn't withdrawn, includes the country and the date, and is charged all of the copies ordered.
- A license's count is the sum of the runs charged to it by every edition that aren't canceled, each at its newest delivered figure, or at the copies ordered if it has none. It never exceeds its limit.
- Only rights staff or an admin enter a figure, in their own name, and for a recorded run that isn't canceled. No figure is ever changed or removed.
- No amendment or deletion of a license leaves a recorded run uncovered.
- A recorded run can only be given a figure or be canceled. Canceling gives back what it counts as to every one of its licenses. Copies come back in no other way than that or a lower figure.
- Owners, pictures, licenses, agreements, fees, editions and runs are only changed by the roles that NOTES.md names, and no run is recorded after its date. Just when a day ends is only tested.
- An owner isn't deleted while it has pictures or agreements, a picture while it has a license or an edition, or an edition while it has runs.
- No change puts a picture in an edition twice.
- No change makes a new pair of twins. That references are compared without their capitals and spacing is only tested.
- Every license in an agreement has that agreement's reference and terms, and is withdrawn whenever the agreement is. So a change reaches all of them or none.
- An agreement stays with the owner who granted it.
- A run is only settled by rights staff or an admin, once, after its date has passed, and if it has warnings. A settlement is never changed or removed.
- Once a run's date has passed, no change adds or removes one of its warnings. They stop showing only if it's canceled or settled.

About the verdict, from the saved rows to the answer that the server works out (src/verdicts.stet and src/clearance.stet).

- A run is cleared exactly when its date hasn't passed, its edition has pictures, and each of them has a single saved license that covers all of it. That goes for a proposal's verdict, a check, and the status that's worked out for the lists of runs. If only the licenses fall short, the verdict is that it's blocked.
- Every picture that has no such license is listed under its own owner, and no other is listed.
- Each license of a listed picture is shown with the copies that it has left, and with just the reasons that are true of it: withdrawn, wrong country, not started, ended, or too few copies.
- Every other picture is shown with the covering license that ends soonest, and on a tie with the lowest id, and with the copies that it would have left. That ids follow the order of entry is only tested.
- "A run of up to N would clear" is exact.
- Grouping repeats no owner or picture. That's proved of clearance.stet's answer, and copying it into the verdict is only tested.

These go by ids. That the right names, titles and terms are put beside them is only tested.

About recording (src/recording_proof.stet, src/ledger.stet, src/records.stet and src/printed_runs.stet).

- If an editor or an admin opens a proposal and records it before anything changes, it's refused exactly when it wasn't shown as cleared. Each picture is charged to the very license that was shown.
- Whatever has changed meanwhile, nothing is charged to a license that the page didn't send as shown. If the run and its pictures are the same, and it's still cleared on those licenses, it's recorded. That the page sends the licenses that it showed, and stops a press if one was swapped on the screen, is only tested.
- Each charge keeps the name that its picture's owner had at recording. Showing it in the record and the credit line, and adding today's name, are only tested.
- Recording charges no other picture or run, and canceling a run changes no other run.
- A recorded run's warnings are about just the pictures whose licenses are withdrawn, and those in its edition that it wasn't cleared with. Once its date has passed, they're the ones that it had then. Its status is "Look again" exactly when it has one and isn't settled. The titles beside them, and what a settled run's record shows, are only tested.
- Settling changes no run, picture, license or count, and settles no other run.

About delivered figures (src/deliveries.stet).

- A figure from rights staff or an admin, for a recorded run that isn't canceled, is refused exactly when the run hasn't the number of figures that the page sent as seen, or one of its licenses would go over its limit. So neither a date nor a withdrawal stops it.
- The number that was sent becomes the run's newest figure, and each of its charges takes it. No other run's figures or charges change, and nor does any run, picture, license, warning or settlement.

That the form stops a press after a colleague's figure, that a refusal names each license at fault, and what a record, a picture's list of runs and the spreadsheet show of a figure, are only tested.

About agreements (src/agreements.stet, src/agreement_terms.stet and src/licenses.stet).

- No license in a withdrawn agreement counts toward clearing a run, or is chosen for one.
- An entry or addition that's accepted leaves each picture that was sent with a license in the agreement. Those pictures are its owner's, and it isn't withdrawn. No other picture's license changes, and none is taken from another agreement.
- A license that joins keeps its id, its count, its runs, its fee and notes, and any withdrawal. That only one on the same terms joins, and which of several, are only tested.
- An amendment that's accepted changes the reference and terms of all the agreement's licenses, and nothing else about them or any other license.
- Withdrawing or reinstating an agreement touches no other license, and leaves withdrawn any that's marked as withdrawn alone.
- Separating a license changes nothing else about it. Deleting an agreement deletes just its own licenses.

That a fair change to an agreement is accepted, that the calls for entering, adding and amending pass what was sent to agreement_terms.stet, and that a refusal names every picture at fault, are only tested. So is the form's forecast, which makes the real change on a copy of the rows and then compares each proposal's status.

About twins (src/twins.stet).

- An entry or amendment is refused as a twin only if it would make a new pair, and a license counts as entered twice exactly when neither it nor some twin of it is withdrawn. Showing that mark is only tested.

About fees and notes (src/privacy.stet and src/access.stet).

- Entering, changing or removing the fee or notes of a license or an agreement makes no difference to any query's reply or refusal, for anyone but rights staff and admins. That covers the queries listed in privacy.stet, which today is all but the admins' list of people.
- Only the calls that show them and edit them can read them, and each succeeds only for rights staff or an admin. That an edit's refusal gives nothing away is only tested, and so is that no mutation, spreadsheet or preview shows whether there are any.

The proofs take Stet's store at its word, including that it makes changes one at a time, and trust sign-in to give the caller's role. They're about calls that end without a panic, and say nothing of timing.

## What's checked, but not proved
Each change is checked for these two before it's saved: that only an admin sets someone else's name, and that no two owners have the same name.

## What's only tested
Everything on the page; that asking for a verdict gets one, and that a check and a run's screen pass on all of it; that a fair change other than a recording or a figure is accepted; the other statuses, records, letters, who counts as asked, and the spreadsheet; and accounts.

- src/mixed_work.tests compares the server with a plain model after each step of a drawn mix of proposing, recording, entering figures, canceling, settling, amending, withdrawing, selling pictures and writing to owners, on editions that share pictures of several licenses each. Some of its recordings are from old screens. A second mix adds every change to an agreement, and compares each forecast with what saving then does. A third is mostly recordings and figures.
- src/earlier_data.tests starts the server on a small store that an earlier release wrote, which is in test/earlier_data.
- src/access.tests has each role, a disabled member and a signed-out one try the calls, the spreadsheet and the previews.
- src/deals.tests checks that an editor, a reader and a visitor are sent the same whatever a fee and its notes are, whether they're blank, and whether they were ever entered.
- Other scenes cover colleagues who race, screens that are out of date, lost replies, crashes and dates that pass.
- test/large_catalog.py races twenty runs on the built server, with 2,000 pictures, races figures for the copies that are left, and then cancels the runs that won. It also sends a letter about 40 runs of 600 pictures, and checks that no list is much slower for it. Then it enters, amends, withdraws and deletes agreements of 2,000 pictures.

## Finding your way
Start at src/clearance.stet, which is the brief's rule. src/rows.stet has what's saved, src/state.stet the rules about it, and src/ledger.stet records runs. src/deliveries.stet recounts one at what was delivered. src/agreements.stet keeps many licenses on one set of terms. The page starts in site/src/app.stet. src/sample_press.tests fills a scene with a small catalog, for screenshots.

The page uses Stet's look, data tables, dialogs, tabs, menus, toasts, tooltips, comboboxes, uploads and zoomable. It leaves these:

- A data table for blocking pictures, since each has a row for every one of its licenses, and none should be hidden by a filter or a page.
- A data table for a run's delivered figures, since they're a short history that's always in one order.
- A data table's selection for choosing pictures, since a new search drops the ticks. An agreement's form draws its own boxes in a data table.
- sortable, panes and tree_view, since an edition's pictures have no order, and each screen is one flat list or record.
- shortcuts, since no action is frequent enough to need a key.

Lists are sent whole and paged in the browser, which suits a catalog of a few thousand pictures. Every proposal is judged afresh whenever the runs are listed, which takes about 0.2 s for 50 proposals of 600 pictures. An agreement's form judges them all again whenever its terms or ticks change.

## Putting it online
Stet's pages are experimental, and `stet doc KNOWN.pages` lists their known bugs.

For a hosting service, run `stet release --verify --target x86_64-linux-gnu` and then `stet deploy docker`, which adds a Dockerfile and out/backup. Ship everything in out/, and give it these settings. `stet doc DEPLOY BACKUPS` has the rest.
- HOST=0.0.0.0 serves other machines, and PORT is 8080 by default. HOSTS lists the names that people call it by, separated by commas, such as notes.example.com or a router's nas.lan or nas.fritz.box. The server refuses any other, apart from an address or a local name such as localhost.
- STET_BEHIND_PROXY=https says that a proxy in front of it handles TLS. With no proxy, as on a local network, set it to `none`. Passwords and cookies then travel unencrypted.
- DATA is the folder that it saves in, which has to be on a disk that lasts. After the first start, set DATA_THERE=1, so that it won't start empty if that disk is missing. Back it up with `out/backup --from FOLDER --to NEW_FOLDER`, and never with cp.
- ADMIN_EMAIL and ADMIN_PASSWORD add an admin. Use an address that's yours, since its mail can reset the password. If no admin can sign in, a new address adds another.
- SMTP is the mail relay's HOST:PORT, and SMTP_LOGIN is user:password@HOST if it needs a login. MAIL_FROM is the sender's address, and SITE_URL is where a mail's links lead.
