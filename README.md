# Imprimatur

A web app that shows whether a textbook edition can be printed, and which picture licenses are holding it back.

- **Rights staff** list owners, pictures and licenses. For each owner they see what's needed across all the blocked runs, and get a letter that asks for it. A contract for many pictures is entered once, as an agreement, and is amended or withdrawn as a whole. A register shows which licenses are running out. They also enter how many copies the printer delivered, which a run then counts as, and settle the warnings on a run that has been printed.
- **Production editors** choose an edition's pictures, and propose a run for a country and a date. It's either cleared for recording, or its blocking pictures are listed by owner, with what each license lacks. A recorded run has a printable record and a list of credits.
- **Readers** can look, and check whether a run would clear.
- **Admins** can do everything, and invite the rest. Any admin can demote or disable another.

NOTES.md has the rules.

## Starting it

    ADMIN_EMAIL=you@example.com ADMIN_PASSWORD=choose-a-password stet run --watch

Then open http://127.0.0.1:8081 and sign in. The server starts without those settings too, but has no accounts until it's given them once. `stet run` prints invitations in place of mailing them. It needs Node 22.15 or later, and so do the tests.

    stet prove --thorough              # proves the claims
    stet test --thorough --scripts     # runs the tests, which also need Chromium and Python 3

## Limits
These are meant, and each could catch you out.

Licenses and agreements:
- **References only match if they differ in capitals, spaces, invisible characters or kinds of dash.** Any other difference counts, so "NL9" isn't "NL-9", and one contract can be entered under both. Look at the picture's licenses first, and withdraw a double.
- **"North Light" and "NorthLight" are two owners,** and so are names that differ by a dash or an invisible character. Move the pictures to one of them.
- **Amending an agreement reaches a picture that has been sold,** though its new owner has agreed to nothing. The agreement marks it, as in "now Harbor". Separate its license first.
- **Deleting an agreement deletes a license that was on file before it joined,** with its fee and notes. The form doesn't say that one will join. Separate it first.

Deliveries:
- **A figure that's over a license's limit is refused,** and leaves no trace, so the copies that seem to be left can still be recorded. Get the limit raised, amend it, and enter the figure again. Withdraw the license meanwhile to stop other runs.
- **A figure that's far from the order isn't queried.** If 82 is entered for 824 and other runs take the copies, the correction is refused as above. Check each figure on the record.
- **A delivered run's warnings follow its date, and not its delivery.** Until that has passed they can't be settled, and taking the picture out of the edition ends one. Leave it in until then.

Runs and owners:
- **Proposals are judged alone.** Two of 800 on a license for 1,000 both show as cleared, as "1,600 copies ready", with nobody to ask. Check a run of their total.
- **An owner who has answered shows as "Asked" if the same run is blocked again.** Look at the date, and write again.
- **Renaming an edition renames it on its old records.** For another book, add an edition, and print a record to keep it as it is.
- **Pictures with the same title look alike** in the chooser, a record and the spreadsheet. Put the catalog number in the title.

Accounts:
- **A disabled admin's invitations still work,** and an admin who joins by one can enable them again. Withdraw those under People.

## Known bugs
REVIEWS.md has the steps for each.

- After you upload a preview, removing it or deleting the picture may be refused as changed since you opened it. Press again.
- Searching the pictures for "No license" finds none. Sort by "Best license", which puts them last.
- On a phone, a very long reference runs off the side of its picture's screen. Scroll sideways.

## Data from an earlier release
Earlier data doesn't say when an edition or a license changed. So **a run whose date passed before the upgrade keeps the warnings that its edition and licenses give at the upgrade.** Some of those may be about changes that were made after printing, and rights staff can settle them.

Runs that were recorded earlier show each picture's owner as it is today. Licenses that were entered twice still work, and are marked "Entered twice?". That includes pairs such as "NL 9" and "NL9", which an earlier release took to be different. Earlier licenses are single, and one joins an agreement that's entered with its reference and terms. Earlier runs count as their order until they're given a figure. Going back to an earlier release takes a backup.

## What's proved
The proofs are about the server. These gaps apply to all of them:

- The page is only tested, both what its forms send and what its screens show. So are the names, titles and terms that the server puts in its replies.
- Runs are judged by what's saved. That owners, pictures, licenses, agreements, editions and proposals are saved just as they were entered is only tested. So is that withdrawing one license, or canceling a run, takes effect.
- They don't say that a fair request is accepted, except for recording a run and entering a figure.
- They trust Stet's store, including that it makes changes one at a time, and trust sign-in to give the caller's role. They leave out calls that panic, and say nothing of timing.

### Every change
These hold for any order of people's changes (src/state.stet). Each but the last is also checked before a change is saved.

- A run is only recorded with one license for each of its edition's pictures. That license is for that picture, isn't withdrawn, includes the country and the date, and is charged all of the copies ordered.
- A license's count is the sum of its runs that aren't canceled, across every edition. Each counts as its newest delivered figure, or as the copies ordered if it has none.
- That count never exceeds the license's limit. A figure that would take it over is refused, so more books can exist than are counted.
- Only rights staff or an admin enter a figure, in their own name, and for a recorded run that isn't canceled. No figure is ever changed or removed.
- No amendment or deletion of a license leaves a recorded run uncovered.
- Only rights staff or an admin cancel a run that has a delivered figure.
- A recorded run is never edited or deleted. Once it's canceled, each of its licenses has back all that the run counted as. Copies only come back by that or by a lower figure.
- Owners, pictures, licenses, agreements, fees, editions and runs are only changed by the roles that NOTES.md names.
- No run is recorded after its date has passed. Just when a day ends is only tested.
- An owner isn't deleted while it has pictures or agreements, a picture while it has a license or an edition, or an edition while it has runs.
- No change puts a picture in an edition twice.
- No change makes a new pair of twins, which are two licenses of one picture with the same reference that share a country and a day. Which references count as the same is only tested.
- Every license in an agreement has that agreement's reference and terms, and is withdrawn whenever the agreement is. So a change reaches all of them or none.
- An agreement stays with the owner who granted it.
- A run is only settled by rights staff or an admin, once, after its date has passed, and if it has warnings. A settlement is never changed or removed.
- Once a run's date has passed, no change adds or removes one of its warnings. They end only if it's canceled or settled.

### Verdicts
These are in src/verdicts.stet and src/clearance.stet.

- A run is cleared exactly when its date hasn't passed, its edition has pictures, and each picture has one license that covers the whole run. If only the licenses fall short, it's blocked.
- Every picture that has no such license is listed under its own owner, and no other is listed. That no owner or picture is repeated is proved of the grouping, and only tested of the finished verdict.
- Each license of a listed picture comes with the copies that it has left, and with just the reasons that are true of it: withdrawn, wrong country, not started, ended, or too few copies.
- Every other picture comes with the covering license that ends soonest, and the copies that it would have left. That a tie goes to the one that was entered first is only tested.
- "A run of up to N would clear" is exact.

Whether a run is cleared is also proved of a check, a proposal's screen and the status that's worked out for the lists of runs. That the rest of a verdict reaches them, an owner's screen and the letters is only tested.

### Recording and warnings
These are in src/recording_proof.stet, src/ledger.stet, src/records.stet and src/printed_runs.stet.

- If an editor or an admin opens a proposal and records it before anything changes, it's refused exactly when it wasn't shown as cleared. Each picture is charged to the very license that was shown.
- Whatever has changed meanwhile, a run is only charged to licenses that the page says it showed. It's still recorded if it's cleared, it and its pictures are the same, and each picture would be charged to the license that was shown.
- A record keeps the name that each picture's owner had at recording. Showing that name, and adding today's, are only tested.
- Recording charges no other picture or run, and canceling a run changes no other run.
- A recorded run has a warning for each picture whose license is withdrawn, for each in its edition that it wasn't cleared with, and for no other. Once its date has passed, it has the ones that it had then.
- A run's status is "Look again" exactly when it has a warning, and isn't settled or canceled.
- Settling changes no run, picture, license or count, and settles no other run.

### Delivered figures
These are in src/deliveries.stet.

- Rights staff or an admin can enter a figure for any recorded run that isn't canceled, whatever its date, and even if a license is withdrawn. It's refused in just two cases: the page is out of date about the run's figures, or one of its licenses would go over its limit.
- The number that was sent becomes the run's newest figure, and counts against each of its licenses. Nothing else changes, in that run or any other.

That a refusal names each license at fault is only tested. So are the figures and counts in a record, a picture's screen, an agreement, the register and the spreadsheet.

### Agreements
These are in src/agreements.stet, src/agreement_terms.stet and src/licenses.stet.

- No license in a withdrawn agreement counts toward clearing a run, or is chosen for one.
- Pictures only join an agreement that isn't withdrawn, and only if they belong to the owner who granted it. Each then has a license in it. No other picture's license changes, and none is taken from another agreement.
- A license that was already on file and joins keeps its count, its runs, its fee and notes, and any withdrawal. That only one on the same terms joins, and which of several, are only tested.
- An amendment changes the reference and terms of all the agreement's licenses, and nothing else about them or any other license.
- Withdrawing or reinstating an agreement touches no other license, and leaves withdrawn any that was withdrawn alone.
- Separating a license changes nothing else about it. Deleting an agreement deletes just its own licenses.

That a refusal names every picture at fault is only tested, and so is the form's forecast of which proposals would change.

### Twins
These are in src/twins.stet.

- Entering or amending a single license is refused as a twin only if it would make a new pair. An agreement is stricter: it also refuses a picture that has twins from an earlier release, unless all of them could join. That's only tested.
- A license counts as entered twice exactly when it has a twin, and neither is withdrawn.

### Fees and notes
These are in src/privacy.stet and src/access.stet.

- What an editor or a reader is sent when they look something up doesn't depend on any fee or notes, or on whether there are any. That's proved of the queries listed in privacy.stet, which today is all but the admins' list of people. For changes, the spreadsheet and previews, it's only tested.
- Only the calls that show and edit fees and notes can read them, and those succeed only for rights staff or an admin.

## What's checked, but not proved
Each change is checked for these two before it's saved: that only an admin sets someone else's name, and that no two owners have the same name.

## What's only tested
Besides the gaps named above: every status but "Cleared" and a run's "Look again", what a record shows and that it fits its paper, choosing countries, letters, who counts as asked, the spreadsheet, and accounts.

- src/mixed_work.tests compares the server with a plain model after each step of a drawn mix of proposing, recording, entering figures, canceling, settling, amending, withdrawing, selling pictures and writing to owners, on editions that share pictures of several licenses each. Some of its recordings are from old screens, some cancellations are an editor's, and some references look alike. A second mix adds every change to an agreement, and compares each forecast with what saving then does. A third is mostly recordings and figures.
- src/earlier_data.tests starts the server on a small store that an earlier release wrote, which is in test/earlier_data. src/twins.tests does so on test/earlier_references, and also draws spellings of a reference.
- src/country_field.tests draws names and keys for a license's and an agreement's countries, and compares what's saved.
- src/records.tests lays out a record at the widths of Letter and A4, with every text at its longest.
- src/access.tests has each role, a disabled member and a signed-out one try the calls, the spreadsheet and the previews.
- src/deals.tests checks that an editor, a reader and a visitor are sent the same whatever a fee and its notes are, whether they're blank, and whether they were ever entered.
- Other scenes cover colleagues who race, screens that are out of date, lost replies, crashes and dates that pass.
- test/large_catalog.py races twenty runs on the built server, with 2,000 pictures, races figures for the copies that are left, and then cancels the runs that won. It also sends a letter about 40 runs of 600 pictures, and checks that no list is much slower for it. Then it enters, amends, withdraws and deletes agreements of 2,000 pictures.
- test/large_owner.py times the screens in Chromium while an owner's 600 pictures block 40 runs, and that owner's letter and agreement form.

## Finding your way
Start at src/clearance.stet, which is the brief's rule. src/rows.stet has what's saved, src/state.stet the rules about it, and src/ledger.stet records runs. src/deliveries.stet recounts one at what was delivered. src/agreements.stet keeps many licenses on one set of terms. The page starts in site/src/app.stet. src/sample_press.tests fills a scene with a small catalog, for screenshots.

The page uses Stet's look, data tables, dialogs, tabs, menus, toasts, tooltips, comboboxes, uploads and zoomable. It leaves these:

- A data table for blocking pictures, since each has a row for every one of its licenses, and none should be hidden by a filter. A run's screen shows them all, and an owner's uses just the table's buttons for paging.
- A data table for a run's delivered figures, since they're a short history that's always in one order.
- A data table's selection for choosing pictures, since a new search drops the ticks. An agreement's form draws its own boxes in a data table.
- sortable, panes and tree_view, since an edition's pictures have no order, and each screen is one flat list or record.
- shortcuts, since no action is frequent enough to need a key.

Lists are sent whole and paged in the browser, which suits a catalog of a few thousand pictures. With 40 runs blocked by 600 pictures, an owner's screen and each of its dialogs open in under a second. Every proposal is judged afresh whenever the runs are listed, which takes about 0.2 s for 50 proposals of 600 pictures. An agreement's form judges them all again whenever its terms or ticks change.

## Putting it online
Stet's pages are experimental, and `stet doc KNOWN.pages` lists their known bugs.

For a hosting service, run `stet release --verify --target x86_64-linux-gnu` and then `stet deploy docker`, which adds a Dockerfile and out/backup. Ship everything in out/, and give it these settings. `stet doc DEPLOY BACKUPS` has the rest.
- HOST=0.0.0.0 serves other machines, and PORT is 8080 by default. HOSTS lists the names that people call it by, separated by commas, such as notes.example.com or a router's nas.lan or nas.fritz.box. The server refuses any other, apart from an address or a local name such as localhost.
- STET_BEHIND_PROXY=https says that a proxy in front of it handles TLS. With no proxy, as on a local network, set it to `none`. Passwords and cookies then travel unencrypted.
- DATA is the folder that it saves in, which has to be on a disk that lasts. After the first start, set DATA_THERE=1, so that it won't start empty if that disk is missing. Back it up with `out/backup --from FOLDER --to NEW_FOLDER`, and never with cp.
- ADMIN_EMAIL and ADMIN_PASSWORD add an admin. Use an address that's yours, since its mail can reset the password. If no admin can sign in, a new address adds another.
- SMTP is the mail relay's HOST:PORT, and SMTP_LOGIN is user:password@HOST if it needs a login. MAIL_FROM is the sender's address, and SITE_URL is where a mail's links lead.
