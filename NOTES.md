# Notes

## Open questions
None.

## Rules that always hold
These hold even when people act at once.

Who may do what:
- Only people whom an admin has invited can see anything, and only while they're signed in and not disabled. A stranger who tries to join is refused.
- All of them can see the owners, pictures, licenses, agreements, editions and runs, and can check whether a run would clear. That's all that a reader can do.
- Only rights staff change owners, pictures, licenses and agreements, enter delivered figures, and settle warnings.
- Only rights staff see what a license or an agreement cost, their notes on it, or whether it has either.
- Only production editors change editions, and propose and record runs.
- Rights staff can cancel a recorded run at any time. A production editor can until its date has passed, unless it has a delivered figure.
- An admin can do all of that, and only an admin invites people and gives out roles.

Clearing and recording:
- A run is cleared only when each picture has one license that isn't withdrawn, and that covers its country, its date and all of its copies. Terms are never mixed between licenses, and copies are never split between them.
- A run that's blocked lists each blocking picture once, under the owner who must be asked, with just what each of its licenses lacks.
- A run is recorded only if it's cleared at that moment, its date hasn't passed, it and its pictures are as its editor saw them, and each would be charged to the license that was shown. Nothing else stops it, not even fewer copies left on the same license.

Recorded runs:
- A recorded run is never edited or deleted, and stands even if its edition changes or a license is withdrawn. It keeps its pictures, its licenses and the name that each picture's owner had. It can be canceled once, and then stays on file.
- A license's count is the sum of its runs that aren't canceled, across every edition. Each counts as its newest delivered figure, or as the copies ordered if it has none. The count never exceeds the limit.
- Only a recorded run that isn't canceled takes a figure, which changes nothing but what the run counts as. No figure is ever changed or removed.
- Once a run's date has passed, it keeps just the warnings that it had then, until it's canceled or settled. It can only be settled after that date, and once, which changes none of its pictures, licenses or copies.

Licenses and the catalog:
- No change to a license leaves a recorded run uncovered.
- A license or an agreement is saved with just the countries that were chosen, and none that's typed is silently dropped.
- No entry or amendment makes a new pair of twins. Two licenses of one picture are twins if they have the same reference, and share a country and a day. Withdrawn ones count too.
- Every license in an agreement has that agreement's reference and terms, and is withdrawn whenever the agreement is. A change reaches all of them or none.
- An agreement stays with the owner who granted it.
- An owner isn't deleted while it has pictures or agreements, a picture while it has a license or an edition, or an edition while it has runs. A license or its agreement isn't deleted once a run has used it, even a canceled run.

## Other rules that you'd notice
README.md has more, under "Limits" and "Upgrading".

Owners and pictures:
- No two owners have the same name. Capitals don't count, and nor do spaces at either end, or how many there are between two words. A byte order mark counts as a space.
- A change of owner is a sale, so the picture's licenses still clear runs. If it has any, its form says so, and says to withdraw those that were bought from the wrong party.
- An owner's screen shows ten waiting runs at a time, each with ten of its blocking pictures, and sixty of their own pictures. Its letter asks for everything, whichever pages are showing.
- The app drafts letters, but doesn't send them. An owner counts as asked only for the runs in the last letter, with the pictures, country, date and copies that each had then. So a check, which is of a run that hasn't been proposed, says "Not asked yet". A letter that was saved without its runs' ids counts for any run that matches it.
- A preview is a JPEG, PNG, GIF or WebP of up to 2 MB. Everyone who is signed in gets it just as it was uploaded, with its metadata.

Licenses:
- A license is for one picture, and has an end and a limit. For one that doesn't, enter a far date, or up to 1,000,000,000 copies. Its first and last days both count, and so does its very last copy.
- A license is "Ending soon" from 90 days before its last day, and "Running low" with a tenth of its copies or fewer left.
- A refused twin names the license on file, and keeps what was typed. References are shown as typed. When they're compared, a minus sign counts as a dash, and a soft hyphen as invisible.
- After a country's whole name, in any capitals, Enter chooses that country, unless you've moved to another in the list. If it's chosen already, nothing is added. After part of a name, Enter chooses the one that's highlighted.
- Text that's left in the countries' field stops the form, which says that it hasn't been chosen, and keeps all that was typed. Spaces alone don't count, and choosing "Worldwide" drops the text.
- "European Union" adds today's 27 members, and doesn't follow later changes.
- A license and its agreement each have their own fee and notes. What's typed for those is never kept on the device, so closing that dialog or reloading loses it.

Agreements:
- An agreement is entered for one or more of an owner's pictures, and more of theirs can be added later. Each gets its own license, so the limit is for each picture. They're listed with the fewest copies left first, and then by title.
- In both forms, the pictures that are blocking runs come first, and start ticked. Closing the form or reloading loses the ticks, and a picture that's sold or deleted meanwhile drops out of it.
- If a picture has a license in no agreement, with the same reference and terms, that joins instead. It takes the agreement's spelling, and keeps all else, even a withdrawal. The order of its countries doesn't matter. Of several, one that isn't withdrawn is preferred, and then the first entered. Any other twin is refused, even if an earlier release left it beside one that could join.
- Amending an agreement amends all its licenses, withdrawn ones included, by the rules for each. None can be amended alone, but one can be separated, which makes it a single license and changes nothing else.
- Before an entry, addition or amendment is saved, its form shows which proposals would become cleared or blocked, each judged alone, or why it would be refused. Looking saves nothing, and nor does a refusal, which keeps what was typed and names every picture at fault, with one reason for each.
- While an agreement is withdrawn it can be amended, but no picture can be added, and none of its licenses can be withdrawn or reinstated alone. One that's separated then stays withdrawn. One that was withdrawn alone stays so when the agreement is reinstated.
- Deleting an agreement deletes its licenses. An unused one can be deleted alone, and an agreement with no pictures stays until it's deleted.

Proposing and recording:
- A day has passed once it has ended everywhere on Earth, which is noon UTC on the next day, so that nobody is refused their own today.
- A run can't be backdated. For a license that was partly used before this app, enter only the copies that are left.
- A picture counts once in an edition, however many pages it's on. An edition with no pictures isn't cleared.
- A proposal reserves no copies, so whoever records first gets them. Whoever last changed it is shown as having proposed it.
- If several licenses cover a picture, the run uses the one that ends soonest, and of those the one that was entered first. If that's no longer the one that the editor saw, they're told which picture, and shown the new verdict.

Records:
- A record shows titles, references and typed credit lines as they are now. A default credit line names the owner as at recording. If today's owner has another name, compared as above, the record adds it: "North Light (now Harbor)".
- A printed record fits Letter or A4 at its usual size. A word that's too long for its line is broken anywhere, with no hyphen added.
- A delivered figure is a whole number from 1 to 1,000,000,000, and is entered before or after the run's date. It counts against each license that the run was charged to, even a withdrawn one. A mistake is corrected by entering another.
- A figure that's refused for going over a limit names each such license. If a colleague has entered one since the form was opened, even the same number, nothing is saved and the form says so. Saving again then enters it.
- A record shows everyone each figure, oldest first, with who entered it and when, on paper too. Its heading and the lists of all runs and of an edition's show the copies ordered. A picture's list of runs shows what each counts as.
- Until its date has passed, a recorded run has a warning for each picture that its edition has gained, and for each of its licenses that's withdrawn, even if that picture has left the edition. A run with warnings is among the open runs, as "Look again". If it has a figure, they point to rights staff, and don't advise canceling it. One about a deleted picture keeps a title that it had.
- Settling and canceling each take a reason of up to 500 characters. A settled run is listed as recorded, and its record shows everyone the warnings, and who settled them, when and why, even if it's canceled later.
- The dialog for canceling gives the newest delivered figure, if there is one. An editor whose dialog was open before that figure is refused, and told why.

Accounts:
- There's no limit on what one member can store or ask for, since all of them are invited.
