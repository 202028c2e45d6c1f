# Reviews

## Bugs that are still open
Each review below is as it was written, and its other bugs have been fixed. So have the first three points that the first one left for the owner.
- While the server is down, the grid goes on showing losses that it then throws away. That's the first review's second bug.
- If a cell's keys and its Enter or Escape all queue up behind a busy page, as they can on the largest grid, leaving the grid may bring a notice that the text "may not have been saved". The figures are right. Stet's page gives that notice, and doesn't after Tab.

## 2027-01-09, of commit fb0f761
I ran the built server, with its page in Chromium, and found four bugs. None is in the arithmetic or in who may see what.

These were sound:
- 397 random covers under every kind of term, each started from the last published one and sent for publication three times at once. Every charge, comparison and refusal agreed with exact fractions, including 43 ties at the cutoff.
- A stranger, a head and a modeler calling what isn't theirs, losing a role or a branch with the screen open, ten writers of one cell, and a kill and restart.
- Pastes with blanks, quotes and ragged rows, and typing while a colleague changes the rows or columns.
- The terms in five browser languages and with two chief modelers at once, odd names in the file, and a printed statement.
- 50 versions of covers with 100 events and 30 branches. A head of all 30 got their list in 0.3 s, and pasting 3,000 cells took 0.9 s. Typing in that grid lost nothing, but took about 0.8 s a cell.

### Bugs, worst first
1. **Looking at another tab in the middle of a number saves the wrong loss.**
   - Input: in a cell that holds 4, type `1,250,`. Go to another browser tab for 12 seconds, as if to check the source. Come back, type `000` and press Enter.
   - Right: 1,250,000. NOTES.md has a loss saved on leaving its cell, and the cursor never left it.
   - Seen: **0** is saved, and no notice is showing. With `125` and then `400`, 125 is saved while the modeler is away, and enters the working charges. It's then replaced by 400, and not by 125,400.
2. **While the server is down, the grid goes on showing losses that it then throws away.**
   - Input: stop the server. Type 100 in a cell that holds 1, and press Enter. After 40 seconds, paste a block of four losses. Start the server about two minutes after stopping it.
   - Right: by NOTES.md, a loss that can't be saved within 30 seconds goes back to what it was, and a notice quotes it. With the browser offline instead, they do go back by then.
   - Seen: all five stay in the grid for the whole outage, under "Saving…" and a notice that ends "This page will keep checking". So the modeler has reason to carry on. When the server is back, all five are dropped. The notices quote the 100, but nothing of the block, and name no cell.
3. **A doubled space gets past the rule against two covers of one name.**
   - Input: publish `Quake 2027`. Then create and publish `Quake  2027`, with two spaces or a no-break space, for the same branches.
   - Right: it's refused as taken. NOTES.md says that no head gets two current charges for one branch under one cover name.
   - Seen: both are published, and North's head has current charges of $540.00 and $100.00 that both read "Quake 2027". Neither can be withdrawn. One cover also takes both `San Andreas` and `San  Andreas` as events, which read the same in the grid.
4. **A saved loss is reported as perhaps not saved.** Earlier closing notes mention this, and it's still there.
   - Input: type 50 in a cell and press Enter. Go back to the cell, type 7 and press Escape. Open Charges.
   - Right: no notice, since 50 was saved and 7 was taken back.
   - Seen: "This page has changed, and your text may not have been saved. You had typed: “50”". That's the notice that a real loss of typing gets. A return period does the same, and so does a refused entry in place of Escape.

### For the owner to decide
NOTES.md or README.md allows each of these. I tried each, and it could hurt someone.
- **A comparison can be out of date without saying so.** Publish the ticket's Quake 2027 and Quake 2028, and then correct North's 2027 charge to $540.00. Her list has $540.00 for both years, but her 2028 statement still reads "Quake 2027: $600.00 · −$60.00", and names no version. Publishing 2028 again is refused, since its figures are the same. The ticket asked for the current charge.
- **Publishing the two covers in the other order leaves no line.** The chief modeler isn't warned, and can't add it afterward without changing a figure.
- **"22.96% of it comes from San Andreas" comes straight after the difference,** so it reads as the cause of the rise. It's a share of the whole charge.
- **A head can read another branch's loss** in any event that hits only that branch, even one that doesn't count. With losses of 0, 0 and 71, North's head is sent a company total of 71.
- **Removing an event destroys a loss that the modeler can't see,** if its branch is out of the cover at the time. The question doesn't mention it, and only the history keeps the figure.
- **A change can drop out of the history's reach.** Only the latest 1,000 are shown, and one paste can make 3,000. After 1,000 more changes, I couldn't get the line for an altered loss.
- **Changing the currency relabels every amount, with no warning.** USD to MXN turned a price of $1,000 into 1,000 pesos, and left the losses as they were.

## 2027-01-09, second review, of commit 7276abc
The code is the same as above, so those four bugs still stand. I ran the built server and Chromium where that review hadn't looked, and found three more. Each changes a loss in the grid with no notice. The grid and the history then show the wrong figure, and nothing stops it from being published.

These were sound:
- Accounts: two chief modelers demoting each other at once, 130 invitations, odd and repeated addresses, a disabled invitee's link, a change of password, and an ADMIN_EMAIL that's already someone's.
- A session that ends during typing or with a dialog open, and a head signing in next on that screen. Signing out, Back with a dialog open, and nine windows at once.
- Undoing a paste after another paste or a colleague's change, pasted columns that end in a blank, and removing an event as a colleague types in it.
- Odd prices and magnitudes, and searching and sorting the history. A statement and a report on a phone and on A4, with losses in the billions.
- A store that's cut short or has lost its journal, which the server refuses to start on, and the earlier build's store.
- 20 published covers of 100 events and 30 branches. They were listed in 23 ms, and the server restarted in 0.1 s after a kill.

### Bugs, worst first
1. **Clicking the cell that's already selected makes typing join the old loss.**
   - Input: type a loss and press Enter or Tab, which moves to a cell that holds 0. Click the middle of that cell, type `250` and press Enter.
   - Right: 250. NOTES.md says that typing in a cell replaces its loss, and the same click and keys on any other cell do.
   - Seen: **2,500** is saved. Pasting `250` does the same. Typing `90` in a cell that holds 7,000 saves **907,000**.
2. **Ctrl+Z takes back a loss in another cell, and leaves the last change in place.**
   - Input: type 55 over West's 3 in Cedar, and press Enter. Click North in Alder, and paste a block of two rows and two columns. Press Ctrl+Z, and then click another cell or the notice's Undo.
   - Right: the paste is undone, or nothing happens. Either way West keeps 55, which was saved before the paste and is outside it.
   - Seen: Ctrl+Z leaves the paste, moves the cursor to West in Cedar and puts **3** there, which the click saves. Likewise, type `55` and then `1.25m` in two cells, and press Ctrl+Z twice: the 1,250,000 stays, and the 55 goes. One Ctrl+Z too many in New event also takes back a saved loss.
3. **Dragging across cells, as if to select them, wipes out two losses.**
   - Input: North has 400 in Alder and 7,000 in Birch, just below. Click the 400. Then press on its digits, drag down to the 7,000 and let go. Click another cell.
   - Right: no loss changes. Nothing was typed or pasted, and in a spreadsheet that drag only selects. Neither the page nor NOTES.md offers a way to move a loss.
   - Seen: Alder's is saved as **blank**, and Birch's as **400**, with no Undo. The blank is flagged, but once it's filled in again, nothing points to Birch's.

### For the owner to decide
I tried each of these. No rule forbids them, but they could hurt someone.
- **A disabled chief modeler's invitations still work.** One invited a second address of their own as a chief modeler, was disabled, and then accepted and had the role again. People lists the invitation, but not who sent it.
- **The head of a branch that's taken out can't read why.** The dialog asks for the reason, and says "Every branch head can read the note." That head gets "No longer charged", and is refused the version that has the note.
- **Renaming an event hides its past from a search of the history.** After Birch became Hayward, searching for Hayward found none of its losses, and no line records the renaming.
- **A head who is typed but not picked is dropped.** Edit a branch, type `hana` under Heads and click Save. The dialog closes with no message, and the branch still has no head.
