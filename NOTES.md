# Notes

## Open questions about the spec
There are none.

## Rules that must always hold
Who may do what:
- A **branch head** sees only what has been published, and only for the branches that they head. They change no figure.
- A **modeler** sees every cover and everything published. They add, rename and remove events, and type in losses and return periods.
- A **chief modeler** does all that a modeler does. Only they set up branches, covers and their terms, publish, invite people and give out roles.
- Nobody both heads a branch and is a modeler or a chief modeler, even someone who is disabled or hasn't accepted yet. A change that would make them both is refused, with the person and their branches named.
- Someone who isn't signed in sees nothing, and nobody joins without an invitation.

The figures:
- A loss or a return period changes only to what a modeler typed or pasted for that cell, or by a paste's Undo button. So dragging, dropping or pasting a picture changes none.
- Nobody overwrites a loss that they haven't seen, or overwrites or removes such a return period, even one that isn't in use.
- A blank is never given a value. There are no charges, and nothing can be published, while any loss is blank, or any return period of a cover that weighs by likelihood. That goes for a small event too.
- The worst events are chosen by the company's total loss, and every event that's tied at the cutoff counts in full.
- An event's payout is its company total less the retention, but never below 0 or above the limit. It's credited to the branches in proportion to their losses in that event.
- A branch's part is the sum of its credits in the worst events, each divided by the event's return period if the cover weighs by likelihood. Nothing is rounded before the charges.
- The charges add up to the price, to the cent, and each is less than a cent from the branch's exact share. A branch with no credit in the worst events pays nothing.
- A comparison with the earlier cover changes no charge. Its difference is exact to the cent, and is never taken between two currencies.

Publishing:
- What's published is exactly what the chief modeler was looking at. So Publish is stopped once if the figures or the branches that are left out change meanwhile, or the earlier cover gets a new version, even its first.
- Return periods are only figures while their cover weighs by likelihood. Otherwise they're kept but not published, and changing one isn't an edit.
- A version that leaves out any of the company's branches needs a note, even if it's the first. The chief modeler is first shown their names, and told that the rest pay the whole price.
- Nothing that's published is ever changed or removed. A mistake is corrected only by a new version, with a note that says why. A cover's versions are numbered from 1, with no gap.
- No publication gives a head two current charges for one branch under the same cover name.

## Other rules that a user would notice
Names:
- No two covers, no two branches and no two events of one cover have the same name. A cover's name is taken while another cover has it, now or in its latest published version.
- Names are the same if they differ only in capitals or spacing, and any run of white space counts as one space. Other look-alikes differ, such as a Latin and a Cyrillic A, or a name with a zero-width space in it.
- Two that an earlier build saved with one name still open, and can be edited without being renamed. Of two such covers, neither is published or corrected until one is renamed.

Amounts:
- A cover has at most 100 events and 30 branches. Its price is above 0 and has cents, so only currencies that have cents are offered. Changing the currency converts nothing.
- A loss or a retention is a whole amount from 0 to 999,999,999,999, and a limit is from 1 to the same. A cover has a retention of 0, no limit and no weighing until those are set.
- Any of the three may be typed as 1250000, 1,250,000, 1.25m or 1250k. A point always starts a fraction and a comma only separates thousands, whatever the browser's language. What isn't plainly a whole amount, such as 1.000, 1,5 or 0,125, is refused. So is any comma in an amount that ends in k, m or bn, with how to write it instead.
- It may start with the symbol of the cover's currency, which in a form is the one that's chosen when it's saved, and is refused with another. $ stands for any of the dollars, and for pesos.
- A return period is from 1 to 100,000 whole years, and starts blank. It may be typed as 2500 or 2,500, but not as 2.5k.

The grid:
- Return periods have the last column, whether or not they're in use, and are typed and saved as losses are.
- However a cell was reached, the first key or paste replaces its whole figure, so Backspace or Delete clears it.
- Typing is saved on leaving the cell. Until then, a reload or Back asks first. Going to another tab or window isn't leaving, and typing carries on where it stopped, even after a click on the cell to come back.
- The undo and redo keys touch only unsaved typing in the field that has the cursor. In a cell, undo takes back all of that, and redo restores it.
- A pasted block is saved whole or not at all, and its empty cells become blanks. Return periods are pasted as a column by themselves, so a block of losses that's too wide is refused.
- While the browser is offline, a figure that can't be saved within 30 seconds goes back to what it was, and a notice quotes what was typed. While the server is down, it can stay under "Saving…" for the whole outage, and be dropped only when the server is back.

Branches and people:
- A branch that joins a cover starts with blank losses. One that's taken out and put back has its old ones again. Meanwhile nobody sees them, and they go with any event that's removed, or with the branch if it's deleted.
- A branch can't be deleted if it shares a cover or has a published charge, and nor can a cover that has been published. The sample can only be loaded while there are no branches.
- A branch may have several heads, and a person may head several branches. A head sees all that was ever published for the branch, until they stop heading it.
- Someone whom an earlier build saved as both a head and a modeler keeps their role, and isn't a head or listed as one. Making them a branch head again doesn't give them the branch back.
- Chief modelers can demote or disable each other. Nobody learns another's password.

Charges and statements:
- Cents that are left over go to the branches that lost most by rounding down, and in a tie to the one that's listed first.
- Nothing can be published while there are fewer events than the cutoff asks for, while no worst event has a payout, or while the figures are those of the latest version.
- Every modeler is sent the names of the branches that a cover leaves out.
- While the retention is above 0, the working charges and the step before publishing name each event that has a payout but misses the cutoff. That blocks nothing.
- A head sees their own losses and charge, the cover's terms, each event's company total and payout, any return periods in use, and so whatever can be worked out from those. Which way their charge is rounded may depend on the other branches, by a cent.
- A statement splits its charge among the worst events by what each adds to the branch's part, so those amounts add up to the charge.
- Only if a cover has a retention or a limit, or weighs by likelihood, do its report, file and statements give those terms, each event's payout and any return periods in use. They round credits and parts, and say so.

A cover that's started from an earlier one:
- It has that one's events and return periods, with every loss blank and an empty history. Its form begins with that one's currency, cutoff, retention, limit, weighing and branches.
- Each statement has a line under the charge, with the earlier cover's name and version, the branch's charge under it, and this charge less that one, signed or as "No change". A charge in another currency is shown in that one, with no difference. If there was no charge, the line only says that the branch didn't share that cover.
- The line is from the earlier cover's latest version when the statement was published, and never from a cover before that. A later version of the earlier cover isn't an edit of this one. The step before publishing shows each branch's line, or says that there will be none if the earlier cover is unpublished or deleted.
- A line that was published before lines named a version has none, and a cover that was started before there were lines never gets one.

The history:
- It records each change to a loss or a return period, in use or not, and shows the latest 1,000. Loading the sample isn't recorded, and nor is a branch that an earlier build deleted.
- Removing an event is recorded as its return period and losses becoming blank, including those of a branch that's been taken out. Deleting a branch is recorded likewise, in each cover that had a loss of it, by whoever deleted it.
- People choose their own names. So each line shows its author's present name and their email address, and the filter by author tells two people of one name apart. Branch heads are shown no address.
