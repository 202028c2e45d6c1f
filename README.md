# Earthquake Cover

A web app that divides the price of an insurer's earthquake cover among its branches. Modelers type each branch's loss in a short list of imagined earthquakes. The app finds the events with the worst company totals, and divides the price by each branch's part in them. A part is the branch's share of what the policy would pay, after any retention and limit, and may be weighed by each event's return period. The chief modeler publishes the result, and each branch head sees their charge and the events that drive it. If the cover was started from an earlier one, they also see how the charge compares with that one's, as the chief modeler does before publishing. NOTES.md has the rules, and the open questions.

    ADMIN_EMAIL=you@example.com ADMIN_PASSWORD=a-long-password stet run --watch

Open http://127.0.0.1:8081 and sign in with those, as the chief modeler. Load the sample, or add branches and a cover. Invite the others under People, and choose each branch's heads under Branches. `stet run` prints the invitations in place of mailing them. It needs Node 22.15 or later.

In a loss, a point always starts a fraction, and a comma only ever separates thousands, whatever the browser's language. So 1,125 is over a thousand, and 1.125m is 1,125,000. An amount that ends in k, m or bn can't have a comma.

The retention, the limit and weighing by likelihood are under Edit terms, where the first two are typed as losses are. Return periods go in the grid's last column.

Two covers, two branches or two of a cover's events can't have names that differ only in capitals or spacing. A run of spaces, tabs or no-break spaces counts as one space. Other look-alikes count as different, such as a Latin and a Cyrillic A, or a name with a zero-width space in it.

Chief modelers can demote or disable each other. Nobody learns another's password.

## What's proved
The proofs are about the server, and start from what the page sends it. That the page sends what was typed, and truly reports what was on the screen, is only tested. REVIEWS.md has the known bugs.

They take Stet's store and libraries on trust, and say nothing of a call that panics. They also trust the versions that an earlier build published, of which only the numbering is checked again.

From the saved rows to the charges (src/state.stet, src/allocation.stet, src/credits.stet, src/shares.stet):
- A cover's worksheet has each of its saved events once, and a column for each saved branch that shares it. Each cell has the loss that's saved for that event and branch, each event has its saved return period, and a blank stays blank.
- A blank loss gives no charges, and nor does a blank return period while the cover weighs by likelihood. Every other figure is used just as it's saved.
- Return periods that aren't in use change no charge, and aren't kept with what's published.
- An event counts just when fewer events than the cutoff have a higher company total. So all that are tied at the cutoff count.
- A payout is the company's total less the retention, but never below 0 or above the limit.
- A worst event adds exactly payout × loss ÷ total to a branch's part, divided by its return period if that's in use. Other events add nothing.
- With no retention, no limit and no weighing, a part is just the branch's losses in the worst events.
- The charges add up to the price, and each is less than a cent from the exact share. None is negative, and a branch with no credit in the worst events pays nothing.
- A worksheet with enough events, and no blank that's in use, has charges just when some event has a payout.

For every mutation, including any that's added later (src/state.stet):
- A new version's figures and charges are just what the cover's saved figures give, so no comparison changes a charge. None of its losses was blank, nor any return period in use.
- If a cover was started from an earlier one, each new version keeps a copy of the earlier one's name, version number, currency and charges, as last published at that moment. If there's no earlier cover, or it isn't published yet, nothing is kept.
- A new version that leaves out one of the company's branches has a note that isn't blank. Nothing checks what the note says.
- A new version's name isn't on any other cover's latest version, by the comparison in src/names.stet. That this ignores capitals and spacing is only tested.
- What's published is never changed or removed.
- A cover's versions count up from 1, with no gap.
- Only a chief modeler publishes, or changes a branch or a cover's terms. Only modelers, the chief included, change events, losses and return periods.

For the mutations that the page calls (src/publishing.stet, src/events.stet, src/covers.stet, src/branches.stet):
- What's published has the figures that the chief modeler saw, and is compared with the version of the earlier cover that they saw, or with none if they saw none. It's refused if either, or the branches that are left out, are no longer as they saw them.
- Figures that have charges, and are up to date with their comparison, can always be published, if they differ from the latest version, have a note, and their name isn't found to be taken. A first version that every branch shares needs no note.
- Saving losses overwrites none that the modeler hasn't seen, and each cell gets the last value that was sent for it. Up-to-date edits of different cells are always accepted.
- Saving return periods likewise overwrites none that hasn't been seen, and each gets the last value that was sent for it. It changes no loss.
- Adding or renaming an event, saving losses, and changing a cover's terms or branches change no return period. So a new event's is blank.
- Adding or renaming an event, changing a cover's terms or branches, and starting the next cover change no saved loss. So a new event's losses are blank, and not zero.
- The next cover is saved as started from the one that was chosen, and a new cover as started from none. Changing a cover's terms or branches doesn't alter that.
- Deleting a branch takes its losses out of every cover, and changes no other loss. Recording them in the history is only tested.
- An event is only removed if its name, its magnitude, its return period and the losses in its columns are still as they were seen. A branch that's been taken out of the cover has no column, so its loss goes unseen.

For what's read (src/report.stet, src/statement.stet, share/comparing.stet, src/comparison.stet, src/charges.stet):
- The report of a cover or a version has each event once, worst first, with its true total, rank, payout and any return period in use. Its parts are those that the price was divided by, and they add up to its whole.
- A statement has its own branch's charge, and a line for each event with that branch's own loss, the payout and any return period in use.
- A statement splits its charge among the worst events alone, by what each adds to the branch's part. The amounts add up to the charge, and each is less than a cent from exact.
- A statement has a comparison just when its version kept an earlier cover's charges. It gives that cover's name and the branch's own charge under it, or says that there was none. With a charge it gives the version's number, if that was kept. Those are from when the statement was published, so the earlier cover may have been corrected since.
- A comparison has a difference just when there are two charges in the same currency. It's exactly this charge less the earlier one.
- Each charge in a head's list or history is the one in that version's statement, and is called current just when that's the cover's latest version. One in the list is from the last version that charged its branch.

For who may read it (src/access.stet, src/privacy.stet, src/statement.stet):
- Saved figures can only be opened for a modeler, to make a statement, or by the server's own checks.
- Nobody who can open unpublished figures counts as the head of any branch, whatever is saved.
- A branch head gets a statement only for a branch that they head, and gets it for every version that charged that branch.
- For as long as they head it, that statement and its comparison stay the same through any later edit, renaming or version, of any cover.
- A statement's figures tell of the other branches only through the company's totals, and which way its charge is rounded to a cent. But a total can give a loss away, as when an event hits just one other branch, and a note or a name can say anything.
- A comparison adds only the earlier cover's published name, and what's in the branch's own statement of that cover, with that statement's version.
- No unpublished edit of a cover, an event, a loss or a return period changes what a head is told when they ask for their list of charges or a statement, even in a refusal. Nor does a change to the history or to someone's name.

## What's checked on every save
- A branch that shares a cover, or has a published charge, exists.
- Only a chief modeler sets someone else's name.
- No head is made a modeler, and no modeler is made a head.

## What's only tested
- That no other query or mutation tells a head of unpublished figures, events, covers or names, and that renaming a branch changes none of their replies. Nothing checks how long a reply takes.
- That a head's list and history leave no charge out, whether a cover has been edited since it was published, and a report's comparison with the version before.
- Who gets a cent that's left over, and that it's whoever would have before covers had a retention.
- That a cover's terms and branches, and an event's name and magnitude, are saved as they were entered.
- That an up-to-date return period is accepted, and that the next cover begins with the earlier one's terms and periods.
- Who is named as the publisher, and the history of losses and return periods, with its authors' addresses, and that no head is sent those.
- That a cover, a branch or an event's name isn't changed or deleted by someone who hasn't seen it as it is, and that a published cover isn't deleted.
- That a cover, a branch or an event isn't created with or renamed to a name that's taken, that another cover's unpublished name counts as taken, and that no other name does.
- That a pasted block or column is saved whole or not at all.
- Signing in, invitations and roles, and whom the chief modeler is shown as a branch's heads.
- All of the page: that a figure changes only to what was typed or pasted for its cell, reading those amounts, reporting what was on the screen, naming the events that lack a return period or miss the cutoff, rounding credits and parts, the words and signs of a comparison, showing it before publishing, and the tables, bars and files that it shows.
- Several people acting at once, stale screens, lost replies, crashes and restarts.

src/model.tests also takes the server through generated edits, publications and crashes, and compares it with a plain model. src/comparison_model.tests does the same for covers that are started from one another, and src/grid_model.tests for the grid, with generated keys, pastes, clicks, drags, undo keys and a colleague's changes. The tests of clicks, drags and undo keys run in Chromium, and no other browser is tried. A test can't really go to another tab, so it sends the events that Chromium then does. test/old_stores has small stores that earlier builds saved, which src/helpers/old_stores.tests describes.

`stet prove` runs the proofs, and `stet test --scripts` the tests. Its scripts open the built page in Chromium, and publish the largest cover that's allowed, which takes Python 3.

## The code
Start at src/allocation.stet and src/credits.stet, which have the arithmetic, src/state.stet, which has the saved data and its rules, and src/access.stet, which says who may see what. Most other files in src/ export what the screens in site/src/ call. src/privacy.stet and src/proofs/ have only proofs. share/ has the types that both sides use, and works out a comparison. After changing a saved type, run `stet accept`.

A part is an exact fraction, whose denominator can have nearly 2,000 digits. So parts are big integers over a common `scale`, src/shares.stet divides money by them, and only the page rounds them.

The tables are extra/data_table's. Its `grid` was left out, since it can only edit a row's fixed fields, and here the columns are whichever branches share the cover. The grid of losses is that package's plain table with an input in each cell, and uses its rules for moving and pasting. People, branches and versions are short lists with a button or two, so they use the look's `list`. Stet has no part for charts, so the bars are CSS.

## Putting it online
Stet's pages are experimental, and `stet doc KNOWN.pages` lists their known bugs.

For a hosting service, run `stet release --verify --target x86_64-linux-gnu` and then `stet deploy docker`, which adds a Dockerfile and out/backup. Ship everything in out/, and give it these settings. `stet doc DEPLOY BACKUPS` has the rest.
- HOST=0.0.0.0 serves other machines, and PORT is 8080 by default. HOSTS lists the names that people call it by, separated by commas, such as notes.example.com or a router's nas.lan or nas.fritz.box. The server refuses any other, apart from an address or a local name such as localhost.
- STET_BEHIND_PROXY=https says that a proxy in front of it handles TLS. With no proxy, as on a local network, set it to `none`. Passwords and cookies then travel unencrypted.
- DATA is the folder that it saves in, which has to be on a disk that lasts. After the first start, set DATA_THERE=1, so that it won't start empty if that disk is missing. Back it up with `out/backup --from FOLDER --to NEW_FOLDER`, and never with cp.
- ADMIN_EMAIL and ADMIN_PASSWORD add a chief modeler. Use an address that's yours, since its mail can reset the password. If no chief modeler can sign in, a new address adds another.
- SMTP is the mail relay's HOST:PORT, and SMTP_LOGIN is user:password@HOST if it needs a login. MAIL_FROM is the sender's address, and SITE_URL is where a mail's links lead.
- Nobody can be invited until those are set. To print the mail instead, set SMTP=log and leave the other three out.
