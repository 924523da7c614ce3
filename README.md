# The Same Answer for Every Bidder

A question board for a chocolate maker's supply tenders. Suppliers ask in private. The buyer rewords each question and publishes the answer to all of them at once, on the board and by mail. A material answer moves the closing date to leave five weekdays, and the buyer sees who has acknowledged each one. The bids themselves go in elsewhere. NOTES.md has the rules, and the questions that the brief leaves open.

## Starting it
It needs Stet, and Node 22.15 or later.

    ADMIN_EMAIL=you@example.com ADMIN_PASSWORD=a-long-password stet run --watch

Open http://127.0.0.1:8081 and sign in. Add some suppliers, each with a contact, draft a tender, and invite them to it. With no mail settings, `stet run` prints each mail, so open a contact's link in a private window to see their side. The server also starts with no settings, but nobody can sign in until there's an admin.

    stet prove --thorough && stet test --thorough --scripts    # about five minutes

## What's proved
The proofs trust Stet's store, and the conversion of a moment to its Swiss date, which is only tested.

- **The closing date** is the later of the original date and five weekdays after the latest saved material answer, so it leaves five weekdays after every one of them (share/closing.stet, src/facts.stet). Finding the day of an answer is only tested.
- **The answers that a supplier has yet to acknowledge** are exactly the material ones with no acknowledgment from it (src/facts.stet).
- **The functions that fetch rows** give a tender to just the buyers and its invited suppliers, give all of its answers to anyone who gets any, and give a supplier only its own questions (src/access.stet).
- **No mutation breaks these** (src/rules.stet):
  - Only a buyer writes a tender, invites a supplier or publishes an answer.
  - An invitation is never taken back, and the terms don't change after the first.
  - An answer is never changed, removed or backdated. A material answer's correction is material too.
  - A question is asked and withdrawn only by its own supplier, and keeps its words. It's only marked as answered by an answer that's published at that moment.
  - A supplier acknowledges only for itself, and an acknowledgment is never changed or removed.
  - After the closing date, no invitation, question, answer or acknowledgment is added or changed.

## What's only tested
- That no reply tells a supplier about a rival. Tests call every route with and without a rival's invitation, question and acknowledgment, and compare the replies. They don't compare how long a reply takes.
- That a valid call is accepted, and that the queries, the screens, the mail and the downloaded record show what those proved functions return.
- That nobody changes sides. The server also checks this on every change.
- That an answer is refused if it names a bidder or repeats its question. This catches slips, but not a nickname or a hint such as a port, so the buyer still has to take care.

## The code
src/ is the server, site/ is the page, and share/ is what both use. Start with src/state.stet and the files named above.

The page uses Stet's look, data table, dialogs, toasts, tabs, menus, tooltips and MultiSelect. It leaves out diff_view, because a supplier should read a correction whole; panes, because the side column is one fixed card that moves below on a phone; and shortcuts, because people visit briefly. Questions and answers are cards and not table rows, since they're paragraphs.

## Putting it online
Stet's pages are experimental, and `stet doc KNOWN.pages` lists their known bugs.

For a hosting service, run `stet release --verify --target x86_64-linux-gnu` and then `stet deploy docker`, which adds a Dockerfile and out/backup. Ship everything in out/, and give it these settings. `stet doc DEPLOY BACKUPS` has the rest.
- HOST=0.0.0.0 serves other machines, and PORT is 8080 by default. HOSTS lists the names that people call it by, separated by commas, such as notes.example.com or a router's nas.lan or nas.fritz.box. The server refuses any other, apart from an address or a local name such as localhost.
- STET_BEHIND_PROXY=https says that a proxy in front of it handles TLS. With no proxy, as on a local network, set it to `none`. Passwords and cookies then travel unencrypted.
- DATA is the folder that it saves in, which has to be on a disk that lasts. After the first start, set DATA_THERE=1, so that it won't start empty if that disk is missing. Back it up with `out/backup --from FOLDER --to NEW_FOLDER`, and never with cp.
- ADMIN_EMAIL and ADMIN_PASSWORD add an admin. Use an address that's yours, since its mail can reset the password. If no admin can sign in, a new address adds another. Any admin can demote or disable the others.
- SMTP is the mail relay's HOST:PORT, and SMTP_LOGIN is user:password@HOST if it needs a login. MAIL_FROM is the sender's address, and SITE_URL is where a mail's links lead.
