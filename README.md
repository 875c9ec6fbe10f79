# Imprimatur

Imprimatur is a web app for a textbook publisher. Every picture in a book is used under a license that limits its countries, its dates and the copies printed. The app shows whether a print run of an edition is covered, and if it isn't, which owners have to be asked for what.

Rights staff enter owners, pictures and licenses. They can enter a contract for many pictures once, as an agreement, and later enter how many copies the printer delivered. Production editors choose an edition's pictures, and propose and record runs. Readers can only look. Admins can do everything, and invite the others. NOTES.md has the exact rules.

## From a blocked run to its record
You need Stet, and Node 22.15 or later. Start an empty server from this folder:

    ADMIN_EMAIL=admin@example.com ADMIN_PASSWORD=a-password stet run --watch

1. Open http://127.0.0.1:8081, and sign in as `admin@example.com` with `a-password`.
2. Under **Owners**, press **Add an owner**. Enter the name `North Light`, and press **Add**.
3. Press **Add a picture**. Enter the title `Volcano`, and press **Add**.
4. Under **Editions**, press **Add an edition**. Enter the title `Geology` and the edition `1st edition`, and press **Add**. Press **Choose pictures**, then **Add** beside Volcano, and then **Done**.
5. Open **Check a run**, and enter `Kenya`, June 1, 2030 and `800` copies. Press **Check**, and then **Propose this run**. The run says "Blocked by 1 picture from 1 owner". Under "Ask North Light", Volcano has "No license".
6. Open **Volcano**, and press **Enter a license**. Enter the reference `NL-9`, choose **Worldwide**, and enter January 1, 2030, December 31, 2030 and a limit of `1000`. Press **Add**.
7. Under **Runs**, open **Geology**. It now says "Cleared for recording", and "Every picture has a license for 800 copies in Kenya on Jun 1, 2030. They allow up to 1,000."
8. Press **Record this run**. Its record says "Cleared and recorded", lists Volcano with NL-9 and the credit "© North Light", and can be printed. Open **Volcano** to see that its license has "200 of 1,000 left".

To add colleagues, invite them under **People**. `stet run` prints each invitation in place of mailing it. The server needs the two settings only once, and has no accounts until it's given them.

## What's proved and what's tested

    stet prove --thorough              # proves the claims
    stet test --thorough --scripts     # runs the tests, which also need Chromium and Python 3

These are proved of the server, for any order of people's changes:

- A run is cleared exactly when its date hasn't passed, its edition has pictures, and each picture has one license that covers the whole run. Just when a day ends is only tested.
- A blocked run's verdict lists every picture that has no such license, and no other, under its own owner and with just what each of its licenses lacks. That this list reaches the screens and letters is only tested.
- A run is only recorded with a covering license for each picture, and only with licenses that the page says it showed. An editor who records a cleared proposal before anything changes isn't refused.
- A license's count is the sum of its runs that aren't canceled, across every edition, and never exceeds its limit. A run counts as its newest delivered figure, or else as its order.
- A recorded run is never edited or deleted, and no amendment or deletion of a license leaves it uncovered. No figure or settlement is ever changed or removed.
- A recorded run has a warning for each picture whose license is withdrawn, and for each in its edition that it wasn't cleared with. Once its date has passed, it keeps the ones that it had then, until it's canceled or settled.
- Every license in an agreement has that agreement's reference and terms, and is withdrawn whenever the agreement is.
- No change makes a new pair of twins, which are two licenses of one picture with the same reference that share a country and a day. Which references count as the same is only tested.
- Owners, pictures, licenses, agreements, fees, editions and runs are only changed by the roles that NOTES.md names.
- What an editor or a reader is sent when they look something up doesn't depend on any fee or notes. For changes, the spreadsheet, previews and the admins' list of people, that isn't proved.

The proofs judge what's saved, and that it's saved just as it was entered is only tested. So is that withdrawing one license, or canceling a run, takes effect. They don't say that a fair request is accepted, except for recording a run and entering a figure. They trust Stet's store and sign-in, leave out calls that panic, and say nothing of timing.

Two rules are checked before each change is saved, but aren't proved. Only an admin sets someone else's name, and no two owners have the same name.

The whole page is only tested, and so are accounts, letters, forecasts, the spreadsheet, what a refusal names, every status but "Cleared" and "Look again", and the names, terms and counts that replies carry. The tests compare the server with a plain model over drawn mixes of work. They also cover colleagues who race, crashes, earlier releases' data and a catalog of 2,000 pictures.

## Limits
These are meant, and each could catch you out.

Licenses and agreements:
- **Two references match if they differ only in capitals, spaces, invisible characters or kinds of dash.** Any other difference counts, so "NL9" isn't "NL-9", and one contract can be entered under both. Look at the picture's licenses first, and withdraw a double.
- **"North Light" and "NorthLight" are two owners,** and so are names that differ by a dash or an invisible character. Move the pictures to one of them.
- **Amending an agreement reaches a picture that has been sold,** though its new owner has agreed to nothing. The picture stays in the agreement, which marks it, as in "now Harbor". Separate its license first.
- **Deleting an agreement deletes a license that was on file before it joined,** with its fee and notes. The form doesn't say that one will join. Separate it first.

Deliveries:
- **A figure that's over a license's limit is refused,** and leaves no trace, so the copies that seem to be left can still be recorded. Get the limit raised, amend it, and enter the figure again. Withdraw the license meanwhile to stop other runs.
- **A figure that's far from the order isn't queried.** If 82 is entered for 824 and other runs take the copies, the correction is refused as above. Check each figure on the record.
- **A delivered run's warnings follow its date, and not its delivery.** Until that has passed they can't be settled, and taking the picture out of the edition ends one. Leave it in until then.

Runs and owners:
- **Proposals are judged alone.** Two of 800 on a license for 1,000 both show as cleared, as "1,600 copies ready", with nobody to ask. Check a run of their total.
- **An owner who has answered shows as "Asked" if the same run is blocked again.** Look at the date, and write again.
- **Renaming an edition renames it on its old records.** For another book, add an edition, and print a record to keep it as it is.
- **Pictures with the same title look alike** in the chooser, a record and the spreadsheet. Put the catalog number in the title.

Accounts:
- **Any admin can demote or disable another.**
- **A disabled admin's invitations still work,** and an admin who accepts one can enable them again. Withdraw those under People.

Size:
- **Lists are sent whole and paged in the browser,** which suits a catalog of a few thousand pictures. With 40 runs blocked by 600 pictures, an owner's screen and each of its dialogs open in under a second.
- **Every proposal is judged afresh whenever the runs are listed,** which takes about 0.2 s for 50 proposals of 600 pictures. An agreement's form judges them all again whenever its terms or ticks change.

## Known bugs
- **Your own upload can be taken for someone else's change.** On a picture's screen, add or replace its preview, and then press "Remove the preview" or delete the picture. That may be refused with "this has changed since you opened it", though nobody else has changed it. Press again.
- **Searching the pictures for "No license" finds none.** Under Pictures, an unlicensed picture's row says "No license", but a search for those words gives "No results". Sort by "Best license", which puts them last.
- **On a phone, a very long reference runs off the side of its picture's screen.** One of 58 characters does. Scroll sideways.
- **A clash over a license's countries has been seen to say "Terms territory only".** Two people open "Amend" on one license, each adds a different country, and both save. The second was told "Terms territory only: This changed while you were editing.", where the first three words only mean the countries. Press "Keep mine" or "Use theirs". When these steps were last tried, on 2027-01-08, the message came without those words.

## Upgrading
A new release opens an earlier one's data. Back it up first, since going back takes a backup.

- Earlier data doesn't say when an edition or a license changed. So **a run whose date passed before the upgrade keeps the warnings that its edition and licenses give at the upgrade.** Some of those may be about changes that were made after printing, and rights staff can settle them.
- Runs that were recorded earlier show each picture's owner as it is today, and count as their order until they're given a figure.
- Twins that are already saved still clear runs, and can be amended. While neither is withdrawn, the picture's screen and the register mark them "Entered twice?". That includes pairs such as "NL 9" and "NL9", which an earlier release took to be different.
- Earlier licenses are single, and one joins an agreement that's entered with its reference and terms.

## Putting it online
Stet's pages are experimental, and `stet doc KNOWN.pages` lists their known bugs.

For a hosting service, run `stet release --verify --target x86_64-linux-gnu` and then `stet deploy docker`, which adds a Dockerfile and out/backup. Ship everything in out/, and give it these settings. `stet doc DEPLOY BACKUPS` has the rest.
- HOST=0.0.0.0 serves other machines, and PORT is 8080 by default. HOSTS lists the names that people call it by, separated by commas, such as notes.example.com or a router's nas.lan or nas.fritz.box. The server refuses any other, apart from an address or a local name such as localhost.
- STET_BEHIND_PROXY=https says that a proxy in front of it handles TLS. With no proxy, as on a local network, set it to `none`. Passwords and cookies then travel unencrypted.
- DATA is the folder that it saves in, which has to be on a disk that lasts. After the first start, set DATA_THERE=1, so that it won't start empty if that disk is missing. Back it up with `out/backup --from FOLDER --to NEW_FOLDER`, and never with cp.
- ADMIN_EMAIL and ADMIN_PASSWORD add an admin. Use an address that's yours, since its mail can reset the password. If no admin can sign in, a new address adds another.
- SMTP is the mail relay's HOST:PORT, and SMTP_LOGIN is user:password@HOST if it needs a login. MAIL_FROM is the sender's address, and SITE_URL is where a mail's links lead.

## Finding your way
Start at src/clearance.stet, which is the rule in SPEC.md. src/rows.stet has what's saved, and src/rules.stet and src/invariants.stet have what every change must keep true. src/ledger.stet records runs, src/deliveries.stet recounts one at what was delivered, and src/agreements.stet keeps many licenses on one set of terms. The page starts in site/src/app.stet. AGENTS.md says what to watch for when you change them.

The page uses Stet's look, data tables, dialogs, tabs, menus, toasts, tooltips, comboboxes, uploads and zoomable. It leaves these parts:

- Blocking pictures aren't in a data table, since each has a row for every one of its licenses, and none should be hidden by a filter.
- A run's delivered figures aren't in one either, since they're a short history that's always in one order.
- Pictures aren't chosen by a data table's selection, since a new search drops its ticks.
- Nothing uses sortable, panes or tree_view, since an edition's pictures have no order, and each screen is one flat list or record.
- There are no shortcuts, since no action is frequent enough to need a key.
