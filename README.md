# Earthquake Cover

An insurer buys one policy against very large earthquake losses, and its branches share the price. That policy is called a *cover*. This web app finds the imagined earthquakes that would cost the whole company most, and divides the price by each branch's part in them.

Three kinds of people sign in to it.
- **Modelers** list the imagined earthquakes, which are called *events*, and type in what each branch would lose in each.
- **The chief modeler** also sets up the branches and covers, invites the others, and publishes the charges.
- **Branch heads** read their own branch's published *statement*, which gives its charge and the events that drive it.

## From starting the server to a statement
You need Stet, and Node 22.15 or later. Start the server from this folder.

    ADMIN_EMAIL=you@example.com ADMIN_PASSWORD=a-long-password stet run --watch

1. Open http://127.0.0.1:8081, and sign in with that address and password. You are the chief modeler.
2. Click **Load a sample**. The grid shows what six branches would lose in ten events.
3. Click **Charges**. The events that count are "5 of 10", which is "The worst 4, and 1 more tied at the cutoff". The price of $18,500,000.00 is divided like this.

   | Branch | Charge |
   |-|-:|
   | Bay Area | $6,916,222.76 |
   | Los Angeles | $5,751,573.85 |
   | Northwest | $4,345,036.32 |
   | San Diego | $949,636.80 |
   | Mountain | $537,530.27 |
   | Midwest | $0.00 |

4. Click **Publish…**, and then **Publish**. That saves version 1, which no later edit can change.
5. Click **Bay Area** to read its statement. Under the charge it says "53.37% of the charge comes from San Andreas, north."

To let a branch's head read that, invite them under **People**, and then pick them as its head under **Branches**. `stet run` prints each invitation in place of mailing it.

For your own figures, add the branches, click **New cover** under **Covers**, and add its events. Type each loss, or paste a block from a spreadsheet. Type 0 where a branch would lose nothing, since a blank stops publication.

**Edit terms** can give a cover a *retention*, which is the loss that the company bears itself in each event, and a *limit* on what the policy pays. It can also weigh the events by likelihood. Each then needs a *return period* in the grid's last column, where 250 means once in 250 years. Next year, choose **Start the next cover from this** in the cover's menu, and each statement will compare its charge with this year's.

NOTES.md has the exact rules.

## What is proved
These hold for all figures, and not just for those that were tried. The proofs are about the server, and start from what the page sends it.

**The charges are right.**
- They come from each saved loss and return period just as it was saved. A blank loss gives no charges, and nor does a blank return period that is in use. One that isn't in use changes nothing.
- An event counts just when fewer events than the cutoff have a higher company total, so all that are tied count.
- A branch's part is exactly its share of what the policy would pay in those events, weighed by likelihood if the cover says so.
- The charges add up to the price, and each is less than a cent from its exact share. None is negative, and a branch with no part pays nothing.
- A cover with enough events and no blank in use has charges just when the policy would pay something.

**What is published is what was seen, and it stays.**
- Only a chief modeler publishes, or changes a branch or a cover's terms. Only modelers and the chief change events and their figures.
- A version has just the charges that the saved figures give. It is refused if the figures, the branches that are left out or the earlier cover's version aren't as the chief modeler saw them.
- Up-to-date figures that have charges can always be published, if they differ from the latest version, have any note that is needed, and their name isn't found to be taken.
- No version is ever changed or removed, and they are numbered from 1 with no gap. One that leaves out a branch has a note.
- A new version's name isn't on another cover's latest version. Ignoring capitals and spacing in that is only tested.

**Nobody types over a figure that they haven't seen.**
- Saving a loss or a return period overwrites none that the modeler hasn't seen, and each cell gets the last value that was sent for it. Up-to-date losses for different cells are always accepted.
- Adding or renaming an event, or changing a cover's terms or branches, changes no loss or return period. The next cover starts with every loss blank.
- An event is only removed if it is still as it was seen, apart from the losses of branches that are out of the cover. Deleting a branch removes its losses and no others.

**Reports and statements have the true figures.**
- A report has each event once, worst first, with its true total, rank and payout, and the parts that the price was divided by.
- A statement has its own branch's charge and losses. It splits the charge among the worst events, in amounts that add up to it and are each less than a cent from exact.
- A comparison gives the branch's charge under the cover that this one was started from, as last published at the time. The difference is exact, and is never between two currencies.
- Each charge in a head's list is from the last version that charged the branch, and is called current just when that is the latest.

**A head's statements are their own, and stay as they were published.**
- Nobody who can open unpublished figures counts as a head. A head gets a statement only for a branch that they head, and gets one for every version that charged it.
- No later edit or version changes that statement, and no unpublished figure changes the head's list of charges.
- A statement's figures tell of other branches only through the company's totals and the rounding of a cent. But a total can give a loss away, as when an event hits just one other branch, and a note can say anything.

The proofs take Stet's store and libraries on trust, and say nothing of a call that panics. They also trust the versions that an older build published, apart from their numbering. `stet prove` runs them.

Three more rules aren't proved, but are checked on every save. A branch that is in use exists, only a chief modeler sets someone else's name, and nobody is made both a head and a modeler.

## What is only tested
- Everything on the page is only tested. That includes reading and sending what was typed, reporting what was on the screen, and the figures, words and files that it shows.
- So are signing in, invitations and roles, and that nothing else that a head can ask for gives away an unpublished figure or someone's address.
- So are who gets a leftover cent, that a head's list leaves no charge out, the history, the publisher's name, and how a cover compares with its own previous version.
- So is saving terms, names and return periods as they were entered, carrying them to the next cover, and saving a pasted block whole or not at all.
- So is refusing a name that is taken, a change to a cover, a branch or an event's name from a screen that is out of date, or the deletion of a published cover.
- So are several people acting at once, lost replies, crashes, and opening what older builds saved.

`stet test --scripts` runs the tests. Some compare the server and the grid with plain models, over generated steps, and one script publishes the largest cover that is allowed, which takes Python 3. Chromium is the only real browser that is tried. A test can't really go to another tab, so it sends the events that Chromium then does.

## Known limits
- While the server is down, the grid goes on showing typed and pasted figures under "Saving…", and it can throw them away when the server is back. Its notices then name no cell, and don't quote a pasted block.
- If a cell's keys and its Enter or Escape all queue up behind a busy page, as they can on the largest grid, leaving the grid may bring a notice that the text "may not have been saved". The figures are right.
- A disabled chief modeler's invitations work until they are withdrawn.
- The head of a branch that is taken out of a cover can't read the note that says why.
- A head who is typed but not picked from the list is dropped when the branch is saved.
- The history keeps an event's old name, so a search for its new name misses the changes from before it was renamed.

## The code
The server is in src/, the page is in site/src/, and share/ has what both use. Start with the arithmetic in src/allocation.stet and src/credits.stet. The saved data is in src/state.stet, the rules for changing it are in src/rules.stet, and src/access.stet says who may see what. Most other files in src/ export what the screens call. Each claim stands beside the code that it is about, apart from those in src/privacy.stet and src/proofs/. AGENTS.md says what to do when you change something.

A part is an exact fraction, whose denominator can have nearly 2,000 digits. So parts are big integers over a common `scale`, src/shares.stet divides money by them, and only the page rounds them.

The tables are extra/data_table's. Its `grid` was left out, since it can only edit a row's fixed fields, and here the columns are whichever branches share the cover. The grid of losses is that package's plain table with an input in each cell, and uses its rules for moving and pasting. People, branches and versions are short lists with a button or two, so they use the look's `list`. Stet has no part for charts, so the bars are CSS.

## Putting it online
Stet's pages are experimental, and `stet doc KNOWN.pages` lists their known bugs.

For a hosting service, run `stet release --verify --target x86_64-linux-gnu` and then `stet deploy docker`, which adds a Dockerfile and out/backup. Ship everything in out/, and give it these settings. `stet doc DEPLOY BACKUPS` has the rest.
- HOST=0.0.0.0 serves other machines, and PORT is 8080 by default. HOSTS lists the names that people call it by, separated by commas, such as notes.example.com or a router's nas.lan or nas.fritz.box. The server refuses any other, apart from an address or a local name such as localhost.
- STET_BEHIND_PROXY=https says that a proxy in front of it handles TLS. With no proxy, as on a local network, set it to `none`. Passwords and cookies then travel unencrypted.
- DATA is the folder that it saves in, which has to be on a disk that lasts. After the first start, set DATA_THERE=1, so that it won't start empty if that disk is missing. Back it up with `out/backup --from FOLDER --to NEW_FOLDER`, and never with cp.
- ADMIN_EMAIL and ADMIN_PASSWORD add a chief modeler. Use an address that's yours, since its mail can reset the password. If no chief modeler can sign in, a new address adds another.
- SMTP is the mail relay's HOST:PORT, and SMTP_LOGIN is user:password@HOST if it needs a login. MAIL_FROM is the sender's address, and SITE_URL is where a mail's links lead.
- Nobody can be invited until those are set. To print the mail instead, set SMTP=log and leave the other three out.
