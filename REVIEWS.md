# Reviews

## 2027-01-08, after delivered figures (dfe74c1)
I found four bugs, and none in how a run is judged or its copies are counted from the saved licenses.

### What I tried
- **In scenes:** odd figures, a German browser, and a figure that meets a colleague's, a cancellation, a double click, a lost reply or no network. Colleagues' changes under open forms and under "Record this run". Each picker by keyboard, far dates and time zones, references that look alike, odd text in a letter, and invitations that are repeated or withdrawn.
- **On the built server:** a stranger's calls and downloads, odd text in the spreadsheet, and records of 26 and 1,500 pictures printed to PDF by Chromium. I killed it while ten callers entered figures, and all 1,473 that it had accepted were there afterward, with the right counts. With its data file cut short, it refused to start.
- **At size:** 6,000 pictures, 500 recorded runs of 600 pictures, and 150 blocked proposals. The slowest call took 1.6 s.

### Bugs, worst first
**1. A contract can be entered twice by leaving out a space.**
- Input: give "Volcano" the license "NL 9", worldwide, for all of 2030 and 1,000 copies. Enter "NL9" on the same terms. Record two runs of 1,000.
- Right answer: "NL9" is refused as a twin. NOTES.md says that references are compared as owners' names are, which is "whatever the capitals or spacing".
- What it did: saved both, marked neither "Entered twice?", and recorded 2,000 copies. So did an agreement "NL-9" over a single license "NL - 9", which should have joined it. The owner "NorthLight" is also accepted beside "North Light".
- src/twins.tests expects "Café7" and "Café 7" to differ, so this may be meant. If so, the promise in NOTES.md is what's wrong.

**2. Typing a country's full name and pressing Enter can license another country.**
- Input: in a license's form, choose "Certain countries". Type "Kenya", Enter, "Sudan", Enter, and save.
- Right answer: Kenya and Sudan. The same keys in a check's Country field give Sudan.
- What it did: saved Kenya and South Sudan. A run in South Sudan then cleared, and one in Sudan was blocked. The form does show the wrong name, highlighted in the list and then as a chip.
- Likewise "India" gives British Indian Ocean Territory, "Netherlands" gives Caribbean Netherlands, "Guinea" gives Equatorial Guinea, and "Samoa" gives American Samoa. An agreement's form does the same, for all of its pictures.

**3. A country that's typed without Enter is dropped, with no warning.**
- Input: in a license's form, type "Kenya", Enter, "Peru", Tab, and save.
- Right answer: Kenya and Peru, or a message that Peru hasn't been chosen. The field still shows "Peru" as the form is saved, and the fields for a run's country and a picture's owner both take a name that's typed like this.
- What it did: saved Kenya alone, both on entering and on amending.

**4. A printed record cuts off a long credit line.**
- Input: record a run of a picture with this credit line, and print its record on Letter paper in Chromium: `I. Solberg, CC BY-SA 4.0, https://commons.wikimedia.org/wiki/File:Bleached_staghorn_coral_at_Lizard_Island_Research_Station,_Great_Barrier_Reef,_Queensland,_March_2016.jpg`
- Right answer: the whole line, which is within the limit of 200 characters. README.md promises a printable record.
- What it did: shrank the whole record, and still ended the line at "Queensland", with no sign that more was there.

### For the owner to decide
Each of these follows NOTES.md, and could hurt. I tried them all. In the first four, "Volcano" has a license for 1,000 copies, and a run of 800 is recorded.

1. **Should an editor be able to cancel a run that has been delivered?** With 824 delivered before the print date, an editor canceled it and recorded another 1,000. That's 1,824 books, on a license that counts 1,000. The dialog says to do it only if the books haven't been printed, and doesn't say that they've been delivered.
2. **Should a delivered run count as printed, for its warnings?** With 824 delivered before the print date, the edition gained an unlicensed picture. The record said "Look again before printing", and advised canceling the run. Taking the picture out again ended the warning, with nothing settled.
3. **Should a figure that's over the limit be saved?** This is the open question in NOTES.md. 1,030 was refused, and left no trace. The license still had 200 left, and an editor then recorded them, though it was already 30 over.
4. **Should a figure far from the order be confirmed?** 82 was entered for 824, and an editor recorded 900 on the copies that it freed. The correction to 824 was then refused, so the license counts 982 of 1,724. Saving figures that are over the limit would also let this be corrected.
5. **Should renewing an agreement reach a picture that its owner has sold?** North Light's agreement had "Volcano" for 2030 and 1,000 copies, and "Volcano" was sold to Harbor. The agreement was amended to 2031 and 9,000, and its form said nothing of the sale. A run of 5,000 in 2031 was then recorded, with Harbor as the owner, who had agreed to nothing. Adding a sold picture to an agreement is refused.
6. **Should references that only look the same be twins?** You ruled that an invisible character makes a name different. So "NL-9" with a zero-width space, a non-breaking hyphen or an en dash, as when it's pasted from a contract, was accepted beside "NL-9". Each gave 1,000 more copies, with no "Entered twice?".

## 2027-01-08, a second look at the same code (4a670b1)
I looked where the review above didn't, and found one bug that holds up work and two small ones. None clears a run wrongly, miscounts copies or loses data. The four bugs above haven't been fixed.

### What I tried
Nearly all of it was on the built server, with the page in Chromium.
- **Accounts:** two admins who disable or demote each other at once, links and invitations of disabled members, and odd addresses. A demotion under an open fee form, Back after signing out, and signing in again as someone else.
- **Previews:** 2 MB exactly and a byte more, an empty file and one cut short, replacing and removing one, and killing the server after an upload.
- **The page:** searching and sorting the runs, pictures and register. Double clicks and slow replies when adding, proposing and removing. Back, reloads and bad addresses on a check. Two people amending one license, a date that passes under an open screen, five languages, a phone, and printing in dark mode.
- **The store:** 60 tied licenses entered across three kills were used in the order of entry. A second server on the same folder was refused, and a linked folder worked.
- **At size:** an owner's screen and letter, with up to 100 blocked runs of 600 pictures.
- **Not tried:** backups, since this toolchain lacks the part of `stet deploy docker` that writes out/backup.

### Bugs, worst first
**1. An owner's screen freezes when they block many large runs.**
- Input: give "Agency" 600 pictures in one agreement for 2029. Put them all in an edition, and propose 40 runs for 2030. Open the owner, press "Write to them", close that, and press "Enter an agreement". test/large_catalog.py uses as many runs and pictures, but without the page.
- Right answer: a second or two for each step. The server answers in 0.6 s, and this screen is the only way to write the letter or enter an agreement.
- What it did, on a release build: took 33 s to open, 15 s to show the letter, 13 s to close it, and 15 s to show the form. Typing ten characters there took 8 s. With 10 runs, the screen took 8 s, and each dialog 4 s.

**2. Your own upload is taken for someone else's change.**
- Input: with nobody else signed in, open a picture that has a preview, replace it, and press "Remove the preview". Or add a preview, and delete the picture.
- Right answer: it's removed or deleted, as it is after you've edited the picture's title.
- What it did: said "That wasn't saved, because this has changed since you opened it", even 15 s after the upload. A second press of "Remove the preview" worked.

**3. Searching the pictures for "No license" finds none.**
- Input: list "Glacier" with no license, so that its row under Pictures says "No license". Search for those words.
- Right answer: Glacier. Searching for "In force", "Ended" or "Not started" finds the rows that say so, and that column has no filter.
- What it did: said "No results", as though every picture had a license.

I also saw two blemishes. On a phone, a reference of 58 characters runs off the side of its picture's screen. When two people change a license's countries, the second is told "Terms territory only: This changed while you were editing."

### For the owner to decide
None of these breaks a rule in NOTES.md, but each could hurt. I tried them all.

1. **Should deleting an agreement delete a license that was on file before it?** "Volcano" had an unused license NL-9, with a fee and notes. An agreement NL-9 was entered on the same terms, and its form didn't say that this license would join. Deleting the agreement, as one would to undo a mistake, deleted the license, its fee and its notes. The dialog only said "and its 2 licenses".
2. **Should an owner still count as asked once they've answered?** Harbor was asked about a run of 800, and granted 1,000, which cleared it. Another edition then recorded 900. The first run was blocked again, but said "Asked on Jan 8", and the list of owners said "Asked". Nobody is prompted to ask for more.
3. **Should a record keep its edition's name?** After 800 of "Geology, 1st" were recorded, an editor renamed the edition. The record then said that "Biology, 4th" was cleared and recorded, with no sign of the change.
4. **Should pictures with the same title be told apart everywhere?** Museum's M-1 and M-2 are both "Untitled", and in one agreement. With no previews, their rows in "Pictures to add" were identical. A record didn't say which was printed, and the spreadsheet had two lines that differed only in 800 and 0 recorded. None of those shows the catalog number.
5. **Should disabling an admin end the invitations that they sent?** An admin invited a second address as an admin, and was then disabled. The link still worked, and the new account enabled the old one again.
6. **Should the app warn that cleared proposals need the same copies?** With two proposals of 800 on a license for 1,000, the first screen said "1,600 copies ready", and the owner was listed as "None needed". An agreement's forecast also said that both would clear. Only one can be recorded, and the other isn't blocked until then.
