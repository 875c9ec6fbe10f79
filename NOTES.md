# Notes

## Open questions
The brief leaves these open. Each says what the app does until the owner decides otherwise.

- **Can one license cover several pictures?** Here a license is for one picture, and has its own count of copies. A contract for ten pictures is entered as ten licenses with the same reference.
- **Can a run be recorded after its date?** No, since backdating would get round a license that has expired. So for a license that was partly used before this app, enter only the copies that are left.
- **Can a recorded run be undone?** It can be canceled, with a reason, which gives its copies back. The app can't tell whether the books were printed, so once the date has passed that takes rights staff.
- **Is an edition with no pictures cleared?** No. It's likelier that nobody has chosen them yet.
- **Can a license have no end or no limit?** Here each has both, as the brief says. For one that doesn't, enter a far date, or up to 1,000,000,000 copies.
- **Should recording stop if the license that was shown is no longer the one to use?** Here it doesn't. If a colleague's run or a change to the licenses gets in first, and each picture is still covered, the run is recorded on the licenses that would be shown at that moment. Its record names them. That can use up the only license that covered a colleague's run for another country. The alternative is to stop, and have the editor press again.
- **Whose midnight ends a day?** Here it's the last on Earth, which is noon UTC on the next day. Until then an editor can still record a run for that day, under a license that has since expired, or cancel one that has been printed and use its copies again. The alternative is to go by the office's time zone, and to let editors cancel only before the print date.
- **Should "Look again" outlast the print date?** Here it doesn't. If an edition gained a picture before a run was printed, and nobody acted, the run afterward just says "Cleared and recorded". The alternative is to keep the warning until rights staff dismiss it.
- **Should the same reference be refused twice on one picture?** Here it isn't, since a contract may have two sets of terms. So if two people enter the same license for 1,000 copies, 2,000 can be recorded.
- **What if a picture's owner is changed?** Here its licenses still clear runs, and its old records name the new owner. That suits a sale, but not a license that was bought from the wrong party, which has to be withdrawn by hand. The alternative is to ask which it is.
- **Are two owners' names the same if only an invisible character differs,** as in one that was pasted? Here they aren't, so one owner could be listed twice. Refusing that means merging any such pairs first, or the server wouldn't start.
- **Should there be a limit on what one member can store or ask for?** There's none, since all of them are invited. So one who meant to could fill the server, or slow it for the rest.

## Rules that always hold
Who may do what:
- Only people whom an admin has invited can see anything, and only while they're signed in and not disabled.
- Everyone who is signed in can see the owners, pictures, licenses, editions and runs, and can check whether a run would clear. That's all that a reader can do.
- Only rights staff change owners, pictures and licenses.
- Only rights staff see what a license cost, their notes on it, or whether it has either.
- Only production editors change editions, and propose and record runs.
- Production editors can cancel a recorded run until its date has passed. Rights staff can at any time.
- An admin can do all of that, and only an admin invites people and gives out roles.

Clearing and recording:
- A run is cleared only when each picture has one license that covers its country, its date and all of its copies. Terms are never mixed between licenses, and copies are never split between them.
- A run that's blocked lists each blocking picture once, under the owner who must be asked, with just what each of its licenses lacks.
- A run is recorded only if it's cleared at that moment, and its date hasn't passed.
- A run that's shown as cleared can be recorded, and is charged to the licenses that were shown, as long as nothing has changed meanwhile.
- A license's copies add up across every edition that uses it, and never exceed its limit, even when two editors record at once.
- No change to a license leaves a recorded run uncovered.
- A recorded run is never edited or deleted. It can only be canceled, once, which gives back all of its copies, and it stays on file.
- An owner isn't deleted while it has pictures, a picture while it has a license or an edition, a license once a run has used it, or an edition while it has runs.

## Other rules that you'd notice
- A license's first and last days both count, and so does its very last copy.
- A day has passed once it has ended everywhere on Earth, so that nobody is refused their own today.
- A proposed run reserves no copies. Whoever records first gets them.
- If several licenses cover a picture, the run uses the one that ends soonest, and of those the one that was entered first.
- A withdrawn license clears no more runs, but those already recorded under it stand.
- A picture counts once in an edition, however many pages it's on.
- A recorded run keeps the pictures that it was cleared with, even if its edition changes later. Until its date has passed, it's marked "Look again" if the edition gains a picture or a license that it was charged to is withdrawn, even if that picture has left the edition. Its record shows titles, references and credits as they are now.
- No two owners have the same name, whatever the capitals or spacing.
- A license is "Ending soon" from 90 days before its last day, and "Running low" with a tenth of its copies or fewer left.
- "European Union" adds today's 27 members to a license, and doesn't follow later changes.
- The app drafts letters to owners, but doesn't send them. An owner counts as asked only for the runs in the last letter, with the pictures, country, date and copies that each had then. So a check, which is of a run that hasn't been proposed, says "Not asked yet". A letter that was saved without its runs' ids counts for any run that matches it.
- What's typed for a fee or notes is never kept on the device, so closing that dialog or reloading loses it.
- Whoever last changed a proposal is shown as having proposed it.
- A preview is a JPEG, PNG, GIF or WebP of up to 2 MB. Everyone who is signed in gets it just as it was uploaded, with its metadata.
