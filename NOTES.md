# Notes

## Open questions about the spec
- **May a published cover be corrected while an unpublished one has its name?** That only arises for two that an earlier build saved, as with a doubled space. The ticket only says that the unpublished one is refused. But a name is taken while another cover has it, so the correction is refused too, until either is renamed.

## Rules that must always hold
Who may do what:
- A **branch head** sees only what has been published, and only for the branches that they head. They change no figure.
- A **modeler** sees every cover and everything published. They add, rename and remove events, and type in losses and return periods.
- A **chief modeler** does all that a modeler does. Only they set up branches and covers, set a price, a cutoff, a retention or a limit, have a cover weigh by likelihood, publish, invite people and give out roles.
- Nobody both heads a branch and is a modeler or a chief modeler. So nobody who heads a branch can see or change an unpublished figure.
- Someone who isn't signed in sees nothing, and nobody joins without an invitation.

The figures:
- A loss or a return period changes only to what a modeler typed or pasted for that cell, or by a paste's Undo button.
- The worst events are chosen by the company's total loss, and never by one branch's.
- Every event that's tied at the cutoff counts, in full. With a cutoff of 3 and two events tied for third, four count.
- An event's payout is its company total less the retention, but never below 0 or above the limit. It's credited to the branches in proportion to their losses in that event.
- A branch's part is the sum of its credits in the worst events, each divided by the event's return period if the cover weighs by likelihood. Nothing is rounded before the charges.
- So with no retention, no limit and no weighing, a branch's part is the sum of its losses in the worst events.
- A blank loss is never treated as zero. While any loss is blank, even in a small event, there are no charges and nothing can be published.
- A blank return period is never given a value. While a cover weighs by likelihood and any period is blank, even a small event's, there are no charges and nothing can be published.
- The charges add up to the price, to the cent, and each is less than a cent from the branch's exact share.
- A branch with no credit in the worst events pays nothing.
- The difference between a charge and the earlier cover's is exact to the cent, and is never taken between two currencies.
- The comparison with an earlier cover changes no charge.

Publishing:
- What's published, with its comparison, is exactly what the chief modeler was looking at.
- Return periods are only figures while their cover weighs by likelihood. Otherwise they're kept but not published, and changing one isn't an edit.
- A version that leaves out any of the company's branches needs a note, even if it's the first. The chief modeler is first shown their names, and told that the rest pay the whole price.
- Nothing that's published is ever changed or removed, whatever is edited later. A mistake is corrected only by a new version, with a note that says why.
- No publication gives a head two current charges for one branch under cover names that differ only in capitals or spacing.
- A cover's versions are numbered from 1, with no gap.

Working together:
- Nobody overwrites a loss that they haven't seen, or overwrites or removes such a return period.

## Other rules that a user would notice
- A loss is a whole amount from 0 to 999,999,999,999. A price is above 0 and has cents.
- A retention is a whole amount from 0 to 999,999,999,999, and starts at 0. A limit is from 1 to the same, or none. Covers that an earlier build saved have retention 0, no limit and no weighing.
- A return period is from 1 to 100,000 whole years, and starts blank. It may be typed as 2500 or 2,500, but not as 2.5k.
- Changing a cover's currency converts nothing. Only currencies that have cents are offered.
- Cents that are left over go to the branches that lost most by rounding down, and in a tie to the one that's listed first.
- Nothing can be published while there are fewer events than the cutoff asks for, or while no worst event has a payout.
- While the retention is above 0, the working charges and the step before publishing name each event that has a payout but misses the cutoff. That blocks nothing.
- A cover has at most 100 events and 30 branches.
- No two branches have the same name, and nor do two events of one cover, whatever their capitals or spacing. Any run of white space counts as one space, be it tabs, no-break spaces, wide or thin ones, or line breaks.
- A cover can't be created with, renamed to or published under a name that's taken, compared in the same way. A name is taken if another cover has it now, or in its latest published version.
- Covers, branches or events that were saved with one name still open, and can be edited without being renamed. Neither of two such covers can be published until one is renamed. What they've already published stays as it is.
- A loss may be typed as 1250000, 1,250,000, 1.25m or 1250k. What isn't plainly a whole amount, such as 1.000, 1,5 or 0,125, is refused. So is any comma in an amount that ends in k, m or bn, typed or pasted, with how to write it instead.
- A loss may start with the symbol of its cover's currency, and is refused with another. $ stands for any of the dollars, and for pesos.
- A retention or a limit is typed as a loss is. Its symbol has to be that of the currency that's chosen in the form when it's saved.
- However a cell was reached or clicked, the first key or paste replaces its whole figure, so Backspace or Delete clears it.
- Typing is saved on leaving the cell. Until then, a reload or Back asks first.
- Going to another tab or window isn't leaving the cell. Nothing is saved or refused, and typing carries on where it stopped, even after a click on the cell to come back.
- Dragging or dropping changes no figure, and nor does a paste that has no text, such as a picture.
- The undo and redo keys touch only unsaved typing in the field that has the cursor. In a cell, undo takes back all of that, and redo restores it. Only its Undo button takes back a pasted block.
- A loss that can't be saved within 30 seconds goes back to what it was, and a notice quotes what was typed.
- A pasted block is saved whole or not at all, and its empty cells become blanks.
- Return periods have the grid's last column, whether or not they're in use, and are typed and saved as losses are. They're pasted as a column by themselves, so a block of losses that's too wide is refused, and doesn't spill into them.
- A branch that joins a cover starts with blank losses. One that's taken out and put back has its old ones again. Meanwhile nobody sees them, and they go with any event that's removed, or with the branch if it's deleted.
- Publish is stopped once if the branches that are left out change while the chief modeler is looking, as it is when a figure does. Their names are sent with the cover to every modeler.
- A change to a return period that isn't in use doesn't stop Publish. It does stop someone who hasn't seen it from removing its event or deleting its cover.
- The same figures can't be published twice in a row.
- A cover that has been published can't be deleted. Nor can a branch that shares a cover, or has a published charge.
- A branch may have several heads, and a person may head several branches. A head sees all that was ever published for the branch, until they stop heading it.
- A role, a second invitation or a choice of heads that would make someone both a head and a modeler is refused, with the person and their branches named, and changes nothing. That goes for someone who is disabled or hasn't accepted yet too.
- Someone who was saved as both keeps their role, and isn't a head or listed as one. Making them a branch head again doesn't give them the branch back.
- A head sees their own losses and charge, the cover's terms, each event's company total and payout, any return periods in use, and so whatever can be worked out from those. Which way their charge is rounded may depend on the other branches, by a cent.
- A statement splits its charge among the worst events by what each adds to the branch's part, so those amounts add up to the charge.
- If a cover has a retention or a limit, or weighs by likelihood, its report, file and statements give those terms, each event's payout and any return periods in use. They round credits and parts, and say so. Other covers' give none of that.
- The history records each change to a loss, and shows the latest 1,000. Removing an event is recorded as its losses becoming blank, including those of a branch that's been taken out. So is deleting a branch, in each cover that had a loss of it, by whoever deleted it. Loading the sample isn't recorded, and nor is a branch that an earlier build deleted.
- It records each change to a return period too, in use or not, and its becoming blank when its event is removed.
- People choose their own names. Each line of the history shows its author's present name and their email address, and its filter by author tells two people of one name apart. Branch heads are shown no address.
- A cover that's started from an earlier one has its events and their return periods, with every loss blank and an empty history. Its form begins with the earlier one's currency, cutoff, retention, limit, weighing and branches.
- Each statement of such a cover has a line under the charge, with the earlier cover's name and version, the branch's charge under it, and this charge less that one. That has a plus or a minus, or reads "No change". Covers before the earlier one aren't compared.
- If the earlier cover doesn't charge the branch, the line says that it didn't share it, with no amount or version. If it's in another currency, its charge is shown in that one, with no difference.
- The line is from the version of the earlier cover that was the latest when the statement's own was published. If there was none, there's no line. A line that an earlier build published names no version.
- The step before publishing shows each branch's line, or says that there will be none because the earlier cover isn't published. It says the same if that cover has been deleted.
- A new version of the earlier cover, even its first, stops Publish once if it comes while the chief modeler is looking. It isn't an edit of this cover.
- A cover that a build without this comparison saved has no such line in any version, however it was started.
- The sample can only be loaded while there are no branches.
