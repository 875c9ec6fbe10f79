# Notes

## Open questions
None.

## Rules that always hold
Who may do what:
- Only people whom an admin has invited can see anything, and only while they're signed in and not disabled.
- Everyone who is signed in can see the owners, pictures, licenses, agreements, editions and runs, and can check whether a run would clear. That's all that a reader can do.
- Only rights staff change owners, pictures, licenses and agreements.
- Only rights staff see what a license or an agreement cost, their notes on it, or whether it has either.
- Only production editors change editions, and propose and record runs.
- Production editors can cancel a recorded run until its date has passed, unless it has a delivered figure. That holds even when people act at once. Rights staff can at any time.
- Only rights staff settle a run's warnings, once, and only after its date has passed.
- Only rights staff enter the copies that a printer delivered, and no such figure is ever changed or removed.
- An admin can do all of that, and only an admin invites people and gives out roles.

Clearing and recording:
- A run is cleared only when each picture has one license that covers its country, its date and all of its copies. Terms are never mixed between licenses, and copies are never split between them.
- A run that's blocked lists each blocking picture once, under the owner who must be asked, with just what each of its licenses lacks.
- A run is recorded only if it's cleared at that moment, and its date hasn't passed.
- A run that's shown as cleared can be recorded, as long as the run and its pictures are the same, and each would still be charged to the license that was shown.
- A run is never charged to a license that its editor wasn't shown for it.
- A license's count is the sum of its runs that aren't canceled, each at its newest delivered figure, or at the copies ordered if it has none.
- A license's copies add up across every edition that uses it, and never exceed its limit, even when people record runs or enter figures at once.
- No change to a license leaves a recorded run uncovered.
- A license or an agreement is saved with just the countries that were chosen, and none that's typed is silently dropped.
- No entry or amendment makes a new pair of twins, even when two people save at once. Two licenses of one picture are twins if they have the same reference, and share a country and a day. Withdrawn ones count too.
- A recorded run is never edited or deleted. It can only be given delivered figures, or be canceled, once, which gives back all that it counts as. It stays on file, with its figures.
- A figure changes none of a run's pictures, licenses, warnings or settlement. A proposal or a canceled run takes none.
- Once a run's date has passed, it keeps just the warnings that it had then. They end only by canceling or settling it, and settling changes none of its pictures, licenses or copies.
- A record keeps the name that each picture's owner had when it was recorded.
- An owner isn't deleted while it has pictures or agreements, a picture while it has a license or an edition, a license once a run has used it, or an edition while it has runs.

Agreements:
- Every license in an agreement has that agreement's reference and terms. A change reaches all of them or none, even when people save or record at once.
- A withdrawn agreement clears no run.
- An agreement stays with the owner who granted it.

## Other rules that you'd notice
- A license is for one picture, and has its own count of copies.
- An agreement is entered for one or more of an owner's pictures, and more of theirs can be added later. Each gets its own license, so the limit is for each picture. In both forms, the pictures that are blocking runs come first, and start ticked. Closing the form or reloading loses the ticks, and a picture that's sold or deleted meanwhile drops out of it.
- If a picture has a license in no agreement, with the same reference and terms, that joins instead. It takes the agreement's spelling, and keeps all else, even a withdrawal. The order of its countries doesn't matter. Of several, one that isn't withdrawn is preferred, and then the first entered. Any other twin is refused, even if an earlier release left it beside one that could join.
- Amending an agreement amends all its licenses, withdrawn ones included, by the rules for each. None can be amended alone, but one can be separated, which makes it a single license and changes nothing else.
- A refused entry, addition or amendment saves nothing, keeps what was typed, and names every picture at fault, with one reason for each.
- Before any of those is saved, its form shows which proposals would become cleared or blocked, each judged alone, or why it would be refused. Looking saves nothing.
- Withdrawing an agreement withdraws all its licenses. One that was withdrawn alone stays so when the agreement is reinstated.
- While an agreement is withdrawn, no picture can be added, and none of its licenses can be withdrawn or reinstated alone. One that's separated then stays withdrawn. The agreement can still be amended.
- Deleting an agreement deletes its licenses, and is refused if a run has used any of them, even a canceled run. An unused license can be deleted alone, and an agreement with no pictures stays until it's deleted.
- A picture that's sold stays in its agreement, which shows its new owner: "now Harbor".
- An agreement has a fee and notes of its own, and its licenses keep theirs.
- An agreement lists its pictures with the fewest copies left first, and then by title.
- Every license has an end and a limit. For one that doesn't, enter a far date, or up to 1,000,000,000 copies.
- A license's first and last days both count, and so does its very last copy.
- References are compared without their capitals, spaces or invisible characters, and every kind of dash or minus sign counts as a hyphen. A soft hyphen is invisible. That goes for twins, and for a license that joins an agreement. They're shown as typed.
- A refused twin names the license on file, and keeps what was typed. Twins that were already saved still clear runs and can be amended. While neither is withdrawn, the picture's screen and the register mark both "Entered twice?".
- A day has passed once it has ended everywhere on Earth, which is noon UTC on the next day, so that nobody is refused their own today.
- A run can't be backdated. For a license that was partly used before this app, enter only the copies that are left.
- An edition with no pictures isn't cleared.
- A proposed run reserves no copies. Whoever records first gets them.
- If several licenses cover a picture, the run uses the one that ends soonest, and of those the one that was entered first.
- If a picture would now be charged to another license than the editor saw, nothing is recorded. They're told which picture, and shown the new verdict. Fewer copies left on the same license don't stop them.
- A delivered figure is a whole number from 1 to 1,000,000,000, and is entered on a recorded run's screen, before or after its date. It counts against each license that the run was charged to, even a withdrawn one. A mistake is corrected by entering another.
- A figure that would take a license over its limit is refused. The refusal names each such license, which has to be amended first. Until then the run counts as it did.
- If a colleague has entered a figure since the form was opened, even the same number, nothing is saved and the form says so. Saving again then enters it.
- A record shows everyone each figure, oldest first, with who entered it and when, on paper too. Its heading keeps the copies ordered, and so do the lists of all runs and of an edition's. A picture's list of runs shows what each counts as.
- Canceling a run takes a reason. The dialog gives the newest delivered figure, if there is one. An editor whose dialog was open before that figure is refused, and told why.
- The warnings on a run that has a figure point to rights staff, and don't advise canceling it. They still begin and end by its date, as any run's do.
- A withdrawn license clears no more runs, but those already recorded under it stand.
- A picture counts once in an edition, however many pages it's on.
- A recorded run keeps the pictures that it was cleared with, even if its edition changes later. Until its date has passed, it's marked "Look again" if the edition gains a picture or a license that it was charged to is withdrawn, even if that picture has left the edition.
- A run that has warnings when its date passes stays among the open runs as "Look again". Settling it takes a reason of up to 500 characters. It's then listed as recorded, and its record shows everyone the warnings, and who settled them, when and why, even if it's canceled later.
- A printed record fits Letter or A4 at its usual size. A word that's too long for its line is broken anywhere, with no hyphen added.
- A record shows titles, references and typed credit lines as they are now. A warning about a picture that has been deleted keeps a title that it had.
- A record names each owner as at recording, and so does a default credit line. If today's owner has another name, compared as below, that's added: "North Light (now Harbor)". Runs from before names were kept show today's owner.
- A change of owner is a sale, so the picture's licenses still clear runs. If it has any, its form says so, and says to withdraw those that were bought from the wrong party.
- No two owners have the same name. Capitals don't count, and nor do spaces at either end, or how many there are between two words. Whether there's a space at all does, so "North Light" and "NorthLight" can both be listed. Names that differ by a kind of dash or an invisible character are different too, but a byte order mark counts as a space.
- A license is "Ending soon" from 90 days before its last day, and "Running low" with a tenth of its copies or fewer left.
- After a country's whole name, in any capitals, Enter chooses that country, unless you've moved to another in the list. If it's chosen already, nothing is added. After part of a name, Enter chooses the one that's highlighted.
- Text that's left in the countries' field stops a license's or an agreement's form, which says that it hasn't been chosen, and keeps all that was typed. Spaces alone don't count, and choosing "Worldwide" drops the text.
- "European Union" adds today's 27 members to a license, and doesn't follow later changes.
- An owner's screen shows ten waiting runs at a time, each with ten of its blocking pictures, and sixty of their own pictures. Its letter asks for everything, whichever pages are showing.
- The app drafts letters to owners, but doesn't send them. An owner counts as asked only for the runs in the last letter, with the pictures, country, date and copies that each had then. So a check, which is of a run that hasn't been proposed, says "Not asked yet". A letter that was saved without its runs' ids counts for any run that matches it.
- What's typed for a fee or notes is never kept on the device, so closing that dialog or reloading loses it.
- Whoever last changed a proposal is shown as having proposed it.
- A preview is a JPEG, PNG, GIF or WebP of up to 2 MB. Everyone who is signed in gets it just as it was uploaded, with its metadata.
- There's no limit on what one member can store or ask for, since all of them are invited.
