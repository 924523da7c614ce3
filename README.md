# The Same Answer for Every Bidder

A question board for a chocolate maker's supply tenders. Suppliers ask in private. The buyer rewords each question and publishes the answer to all of them at once, on the board and by mail. A material answer moves the closing date to leave five weekdays, and the buyer sees who has acknowledged each one. A tender's documents are on the board too, and once it's open only an answer changes them. Buyers can download a tender's whole record as a spreadsheet, and each supplier the part that concerns it. The bids themselves go in elsewhere. NOTES.md has the rules.

## Starting it
It needs Stet, and Node 22.15 or later.

    ADMIN_EMAIL=you@example.com ADMIN_PASSWORD=a-long-password stet run --watch

Open http://127.0.0.1:8081 and sign in. Add some suppliers, each with a contact, draft a tender, add its documents, and invite them to it. With no mail settings, `stet run` prints each mail, so open a contact's link in a private window to see their side. The server also starts with no settings, but nobody can sign in until there's an admin.

    stet prove --thorough && stet test --thorough --scripts    # about 17 minutes, and some tests need Chromium

## What's proved
The numbers are those of the rules in NOTES.md. Three limits apply to all of this:

- **The proofs stop at the server's reply.** Sending mail or a file's bytes is only tested. So are the screens, including that a confirmation shows the buyer what they're confirming. The proofs trust Stet's store and its sign-in, and say nothing of a call that crashes. A new call needs proofs of its own, except where this says otherwise.
- **They start from what's saved.** It's only tested that terms and questions are saved as they were typed, that an invitation goes to just the chosen suppliers, and that an answer is linked to the questions that it settles and the answer that it corrects.
- **They don't stop a buyer who sets out to favor one supplier.** The ways to do that are listed below.

### What a supplier can learn
- **No reply gives a rival away** (1; src/secrecy.stet). A supplier gets the same replies and refusals whoever else is invited, and whatever they've asked or acknowledged. That covers its tenders, colleagues, answers, documents, downloads, questions, acknowledgments and record, and asking, withdrawing and acknowledging. It leaves out how long a reply takes, how Stet makes an id, and whatever a buyer writes or uploads. A latecomer can also tell that it wasn't the first, if an answer is older than its invitation.
- **None of those replies depends on what a buyer has named a company or a person,** or on a contact who hasn't joined (2).
- **The server fetches just what each person may see** (src/access.stet). For a contact that's all of their company's tenders, questions and acknowledgments, and for a buyer it's everyone's. Only a buyer gets the list of suppliers or of bidders. That the lists of questions and acknowledgments then show each one, with who made it, is only tested.
- **A contact's list of colleagues** has everyone who has joined for their company and nobody else, and says who is disabled (src/access.stet).

### Answers and the closing date
- **Every invited supplier gets every answer,** in the buyer's words, and marked material if the buyer chose that (2, 4; src/answers.stet).
- **The closing date** is the later of the original date and five weekdays after the latest material answer (3; share/closing.stet, src/facts.stet, src/tenders.stet). Finding which Swiss day an answer falls on is only tested.
- **An answer is published only with the closing date that the buyer confirmed** (5; src/answers.stet).
- **An answer or an invitation goes out only if the buyer has accepted each warning** that it could give a bidder away (5; src/answers.stet, src/bidders.stet). Finding what to warn of is only tested, and so is refusing an answer that names a bidder.
- **A supplier counts as up to date just when it has acknowledged every material answer** (7; src/tenders.stet, src/bidders.stet). The buyer's list has each bidder once, with how many it's missing, and a supplier is told which.
- **While a tender is open, an invited supplier can acknowledge any material answer, and may ask up to 200 questions** (src/acknowledgments.stet, src/questions.stet).

### Documents
- **Every invited supplier can download every version that went out,** also after closing, and sees which are no longer current (2, 10; src/access.stet, src/documents.stet). Any other contact is refused as if the file didn't exist. The list's order, and which answer a version links to, are only tested.
- **An answer makes just the changes that the buyer asked for,** and replaces or withdraws only a current version (4; src/answers.stet). Each new file has the given name, and is version 1 or follows the one that it replaces. That it has the right contents, and how the change is labeled, are only tested.
- **An invitation goes out only with the versions that the buyer confirmed** (5; src/bidders.stet). Editing a draft's terms keeps its documents (src/tenders.stet).

### A supplier's record
These are rule 12 (src/record.stet, src/record_claims.stet).

- **It has every answer's time and words,** and every version's name, number and SHA-256, with the oldest line first.
- **A version's line says which answer replaced or withdrew it,** and has no Outcome while it's current (13). That's proved of the buyer's record too.
- **It has each of that supplier's questions and acknowledgments once,** under the address of whoever made it, and nobody else's.
- **All of the company's contacts get the same text,** also after closing. Any other contact is refused as if the tender didn't exist.

The rest is only tested: the other Outcomes, lines and labels, a version's time and size, and that the wording matches the buyer's. So is writing the lines as CSV, which adds an apostrophe wherever Excel might see a formula, even inside an answer.

### Mail
These are in src/notices.stet. It's only tested that each mail is queued, otherwise says the right thing, and goes to the right account and address.

- **The list of people to mail an answer to** has all of the invited suppliers' contacts, and nobody else. The wording is the same for all who have joined.
- **Someone who hasn't joined gets one fixed subject and text,** whatever the news (10). The only other mail is a link to choose a password (src/main.stet).
- **The mail for an answer that's been corrected says so** to those who have joined, in its subject and in its first line, which names the correction (13). That it marks each of its files that's no longer current is only tested, and so is that an answer which stands isn't marked.
- **The tenders that a contact catches up on** are just the open ones that their company is invited to.

### What no change can break
These hold for every call that saves anything, including one that's added later (src/rules.stet).

- Only a buyer writes a tender, invites a supplier, publishes an answer or changes a document.
- An answer is never changed, removed or backdated (4). A material answer's correction is material too.
- An invitation is to a listed supplier, and is never backdated or taken back. After the first, the terms don't change, and the closing date never gets earlier (4).
- After the first invitation, a version of a document never changes or disappears, and only a new material answer replaces or withdraws it (4).
- A question is asked and withdrawn only by its own supplier, which has to be invited, and keeps its words and its time. It's only marked as answered by an answer that's published at that moment (6).
- A supplier acknowledges only for itself, and an acknowledgment is never changed or removed (6).
- After the closing date, no invitation, question, answer or acknowledgment is added or changed. A supplier is never removed, and keeps the name that it had on each past day (8).
- No change moves a contact to another supplier (9).

It's also proved that no call gives a contact a buyer's role (9; src/people.stet, src/main.stet), and that the function that adds a contact refuses a buyer's account (src/suppliers.stet). Neither covers the admin whom the settings name.

## What's checked on every change
A proof can't follow Stet's accounts, so the server refuses any change that breaks these (src/rules.stet).

- No account is both a contact and a buyer, and a contact only stops being one when their account is removed (9).
- A person's name isn't changed once they've joined, or removed while they have an account (8).

## What's only tested
- That the other routes tell a supplier nothing, and that it can't use a buyer's. Tests call every route with and without a rival, and with different names for the supplier and its people, and compare the replies.
- A moment's Swiss day, at every midnight from 2000 to 2100.
- That a supplier's record is the buyer's cut down, which is compared after generated series of steps, and that downloading it changes nothing and mails nobody. One test holds the buyer's record to its exact bytes.
- That a closed tender's downloaded record stays the same when a supplier is renamed or a contact is disabled, and that nobody who has joined can be removed.
- That ADMIN_EMAIL doesn't promote a contact.
- That each mail is sent, even after a crash or two days of refusals, and has no name that a buyer typed.
- That an answer's text stays in its form until it's published, and that the page doesn't then say that it may be lost.
- That the other valid calls are accepted, and that the screens, the mail, the record and the rest of the overview show what the proved functions return.
- That an answer is refused if it or a file's name has a bidder's name, or if it copies a private question, and that the right matches are found for a warning. Generated names and texts are compared with and without the dots in their initials, which are in capitals (14).
- The limits on documents, and that no two current ones share a name. Series of answers are compared with a plain model. A file that's too large is named by the page and by the review, but a script that sends one anyway is only told that it's too large.
- That a download is saved and never run (11), and that an answer and its files are saved together or not at all, even in a crash.
- That the files outlast a restart, and a copy of the stopped server's data (test/largest.py). out/backup itself hasn't been tried with them.

## How a buyer can still favor one supplier
The owner has accepted each of these. They all take a buyer who means to do it.

- A buyer chooses each supplier's contacts, so can join as one, and then ask and acknowledge for it. Its other contacts see that address but can't remove it, and it can be made to look familiar or to carry a message.
- A buyer can link a vague public answer to one private question, so that only its asker understands it.
- A buyer can write to one supplier in a tender that has no other bidder. That tender can never be deleted, and every buyer sees it.
- A supplier sees that its question was set aside, so a buyer can use that to say yes or no to it alone.
- A buyer can give one supplier a head start by disabling its rivals' contacts. They catch up once they're enabled, but get no more time.

## What the wording check misses
It catches slips, so the buyer still has to read what they send, and can accept a warning without reading it. It says nothing of:
- **anything inside a file.** The board checks only a file's name, and sends its bytes as they came. So the buyer has to check its contents and its author's details, such as a PDF's properties, comments, tracked changes and hidden sheets.
- a word of under four letters, such as Rio or Ama, even if it's a whole former name, a number, initials in place of a name, a misspelling, a nickname, or a name that's run together or inside a longer word. A letter that's joined to initials by a dot makes a longer word, so "Annex.B.S.A.C.O.pdf" is missed just as "Annex.BSACO.pdf" is.
- initials that are broken up and in lower case with no dots, such as "sa co" for "SACO". The dots may decide wherever initials aren't in capitals, so the former name "A.c.a." gives a warning and "Aca" doesn't.
- a name that's split over two lines, as in "Asan-" and then "te", which pasting from a PDF can give.
- a name that's only common words, without its ending, such as "The Cocoa Company" without its Ltd.
- a hint, such as a country, a port or a volume, or part of an address, such as its domain.
- a private question that's paraphrased, translated, quoted seven words at a time, or from another tender, or one of a word or two that's an answer's whole text. The terms and the files' names aren't compared with questions.
- a name that's added afterwards, by renaming a bidder or giving it a contact, or one that the app was never told.
- a supplier that isn't invited. If it's invited later the buyer is warned then, but the terms, answers and files that have gone out can no longer change.

## Other limits
- A name such as "Organic Cocoa Ltd" keeps "organic cocoa" out of that tender's answers for good. Renaming the bidder doesn't help, since a former name of two words is refused too.
- Nothing mends a mistyped closing date after the first invitation, so check it in the draft.
- A contact whose link has died still shows as invited. A link lasts a week, and the buyer isn't told when it dies.

## The code
src/ is the server, site/ is the page, and share/ is what both use. Start with src/state.stet and the files named above.

The page uses Stet's look, data table, uploads, dialogs, toasts, tabs, menus, tooltips and MultiSelect. It leaves out diff_view, because a supplier should read a correction whole; panes, because the side column is one fixed card that moves below on a phone; and shortcuts, because people visit briefly. An answer's files skip the uploads' queue, because they're sent with the answer in one request. Questions and answers are cards and not table rows, since they're paragraphs.

## Putting it online
Stet's pages are experimental, and `stet doc KNOWN.pages` lists their known bugs.

For a hosting service, run `stet release --verify --target x86_64-linux-gnu` and then `stet deploy docker`, which adds a Dockerfile and out/backup. Ship everything in out/, and give it these settings. `stet doc DEPLOY BACKUPS` has the rest.
- HOST=0.0.0.0 serves other machines, and PORT is 8080 by default. HOSTS lists the names that people call it by, separated by commas, such as notes.example.com or a router's nas.lan or nas.fritz.box. The server refuses any other, apart from an address or a local name such as localhost.
- STET_BEHIND_PROXY=https says that a proxy in front of it handles TLS. With no proxy, as on a local network, set it to `none`. Passwords and cookies then travel unencrypted. A proxy has to let through a request of 51 MB, which is an answer with five full-size files.
- DATA is the folder that it saves in, which has to be on a disk that lasts. After the first start, set DATA_THERE=1, so that it won't start empty if that disk is missing. The documents are in it too, under blobs/. Back it up with `out/backup --from FOLDER --to NEW_FOLDER`, which includes them, and never with cp.
- ADMIN_EMAIL and ADMIN_PASSWORD add an admin. Use an address that's yours, since its mail can reset the password. If no admin can sign in, a new address adds another. Any admin can demote or disable the others.
- SMTP is the mail relay's HOST:PORT, and SMTP_LOGIN is user:password@HOST if it needs a login. MAIL_FROM is the sender's address, and SITE_URL is where a mail's links lead.
