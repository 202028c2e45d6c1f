# Earthquake Cover

A web app that divides the price of an insurer's earthquake cover among its branches. Modelers type each branch's loss in a short list of imagined earthquakes. The app finds the events with the worst company totals, and divides the price by each branch's part in them. The chief modeler publishes the result, and each branch head sees their charge and the events that drive it. NOTES.md has the rules, and the open questions.

    ADMIN_EMAIL=you@example.com ADMIN_PASSWORD=a-long-password stet run --watch

Open http://127.0.0.1:8081 and sign in with those, as the chief modeler. Load the sample, or add branches and a cover. Invite the others under People, and choose each branch's heads under Branches. `stet run` prints the invitations in place of mailing them. It needs Node 22.15 or later.

Chief modelers can demote or disable each other. Nobody learns another's password.

## What's proved
For the function that works out the charges (src/allocation.stet):
- A blank loss gives no charges, and every other loss is used as it was typed.
- An event counts just when fewer events than the cutoff have a higher company total. So all that are tied at the cutoff count.
- The charges add up to the price, and each is less than a cent from the exact share. None is negative, and a branch that loses nothing in the worst events pays nothing.
- It never refuses a cover that has no blank, enough events and some loss above 0.

For every mutation (src/state.stet):
- What's published is never changed or removed.
- Only a chief modeler publishes, or changes a branch or a cover's terms. Only modelers, the chief included, change events and losses.

For reading (src/access.stet):
- Saved figures can be opened in just three places. One refuses anyone below a modeler, one is the server's rules, and one gives out statements.
- That last one gives a branch head a statement only for a branch that they head, and no change to a cover, an event or a loss alters what it gives.

The function that sets one loss refuses to replace a value that the modeler hadn't seen, and leaves the event's other losses alone.

## What's checked on every save
A new version has to be just what the cover's saved figures give.

## What's only tested
- Gathering a cover's saved rows into the worksheet that's divided.
- That what's published is what the chief modeler was looking at.
- What's in a statement, including how a charge is split among events, and that it tells nothing of other branches beyond the company's totals.
- All of the page: reading typed and pasted amounts, and the ranks, tables, bars and files that it shows.
- Several people acting at once, stale screens, lost replies, crashes and restarts.

`stet prove` runs the proofs, and `stet test --scripts` the tests. Its scripts open the built page in Chromium, and publish the largest cover that's allowed, which takes Python 3.

## The code
Start at src/allocation.stet, which has the arithmetic, src/state.stet, which has the saved data and its rules, and src/access.stet, which says who may see what. The other files in src/ export what the screens in site/src/ call. share/ has the types that both sides use. After changing a saved type, run `stet accept`.

The tables are extra/data_table's. Its `grid` was left out, since it can only edit a row's fixed fields, and here the columns are whichever branches share the cover. The grid of losses is that package's plain table with an input in each cell, and uses its rules for moving and pasting. People, branches and versions are short lists with a button or two, so they use the look's `list`. Stet has no part for charts, so the bars are CSS.

## Putting it online
Stet's pages are experimental, and `stet doc KNOWN.pages` lists their known bugs.

For a hosting service, run `stet release --verify --target x86_64-linux-gnu` and then `stet deploy docker`, which adds a Dockerfile and out/backup. Ship everything in out/, and give it these settings. `stet doc DEPLOY BACKUPS` has the rest.
- HOST=0.0.0.0 serves other machines, and PORT is 8080 by default. HOSTS lists the names that people call it by, separated by commas, such as notes.example.com or a router's nas.lan or nas.fritz.box. The server refuses any other, apart from an address or a local name such as localhost.
- STET_BEHIND_PROXY=https says that a proxy in front of it handles TLS. With no proxy, as on a local network, set it to `none`. Passwords and cookies then travel unencrypted.
- DATA is the folder that it saves in, which has to be on a disk that lasts. After the first start, set DATA_THERE=1, so that it won't start empty if that disk is missing. Back it up with `out/backup --from FOLDER --to NEW_FOLDER`, and never with cp.
- ADMIN_EMAIL and ADMIN_PASSWORD add a chief modeler. Use an address that's yours, since its mail can reset the password. If no chief modeler can sign in, a new address adds another.
- SMTP is the mail relay's HOST:PORT, and SMTP_LOGIN is user:password@HOST if it needs a login. MAIL_FROM is the sender's address, and SITE_URL is where a mail's links lead.
- Nobody can be invited until those are set. To print the mail instead, set SMTP=log and leave the other three out.
