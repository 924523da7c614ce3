# The Same Answer for Every Bidder

This is a question board for a chocolate maker's supply tenders. Suppliers ask in private, and the buyer rewords each question and publishes the answer to all of them at once, on the board and by mail. An answer that could change a bid is *material*. It moves the closing date to leave five weekdays, and the buyer sees who has acknowledged it.

A tender's documents are on the board too, and each side can download its record as a spreadsheet. The bids themselves go in elsewhere. NOTES.md has the rules.

## Running a tender
You need Stet, and Node 22.15 or later. Start the board with an admin, since nobody can sign in without one:

    ADMIN_EMAIL=you@example.com ADMIN_PASSWORD=a-long-password stet run

It saves in data/, and prints each mail in place of sending it. Three people take part below, so give each a browser or a profile of their own.

1. **Add two suppliers.** Open http://127.0.0.1:8080, and sign in with that address and password. Under Suppliers, press New supplier and save "Asante Cocoa Ltd". Press its Add a contact, and send an invitation to "Ama Owusu" at ama@example.com. Do the same for "Río Verde S.A.", with "Luis Paredes" at luis@example.com.
2. **Have their contacts join.** The terminal shows a mail to each, with a link that has `/reset#` in it. As each contact, open that link, set the password "another-long-password", and sign in with it.
3. **Open a tender.** As the buyer, press New tender under Tenders. Call it "Cocoa beans", have it close tomorrow, and press Create draft. Choose both suppliers, press Invite, and then Send invitations.
4. **Ask.** As Ama, open Cocoa beans and press Ask a question. Type "Can we ship from Tema in bulk?", and press Ask privately.
5. **Publish a material answer.** As the buyer, open the Questions tab and press Answer for everyone. Reword the question as "How must the beans be packed?", and answer "In jute bags." Choose "Yes, it's material", press Publish to every bidder, and then Publish now.
6. **See the date move.** As Luis, open Cocoa beans. He reads the answer, but not Ama's words or her name. Bids now close five weekdays after today, and the card beside the answer says "Answer 1 moved it to" that day.
7. **Acknowledge.** As Luis, press Acknowledge. The buyer's Bidders tab now says "1 of 2 suppliers up to date".

## What's proved, and what's only tested
A proof covers every input, while a test covers the cases that it tries. The numbers below are those of the rules in NOTES.md.

The proofs stop at the server's reply, so the screens, what a confirmation shows, and the sending of mail and files are only tested. They also start from what's saved. So it's only tested that terms and questions are saved as typed, that an invitation goes to just the chosen suppliers, and that an answer is linked to the questions that it settles and the answer that it corrects. The proofs trust Stet's store and sign-in, and say nothing of a call that crashes. A new call needs proofs of its own, except where this says otherwise.

**Secrecy (1, 2).** It's proved that a supplier gets the same replies and refusals whoever else is invited, whatever they've asked or acknowledged, and whatever a buyer has named anyone. That covers its list of tenders, all that it reads or does in one, and its list of colleagues, which has just those who have joined. The other routes are only tested, and so is that a supplier can't use a buyer's. It's also proved that the server fetches just the tenders, questions and acknowledgments that a person may see, but only tested that the lists of questions and acknowledgments then show each one.

**Answers and the closing date (2, 3, 7).** It's proved that every invited supplier gets every answer in the buyer's words, that the closing date follows its rule, and that a supplier counts as up to date just when it has acknowledged every material answer. While a tender is open, a bidder can always acknowledge one, and may ask its 200 questions. Finding an answer's Swiss day is only tested, at every midnight from 2000 to 2100, and so is that the other valid calls are accepted.

**Confirming (5).** It's proved that an answer or an invitation only goes out once the buyer has accepted each warning. An answer also needs the closing date that they confirmed, and an invitation the versions. Finding what to refuse or warn of is only tested, with the rule on dots (14). So is that an answer's text stays in its form until it's published.

**Documents (2, 4, 10).** It's proved that every invited supplier can download every version, also after closing, and sees which are current, and that any other contact is refused as if the file didn't exist. It's also proved that an answer makes just the changes that were asked for, and only ends a current version. A file's contents, its labels, links and order in the list, and the limits on files are only tested. So is that a download is never run (11), that an answer and its files are saved together even in a crash, and that they outlast a restart.

**Records (10, 12, 13).** It's proved that a supplier's record has every answer and version, and each of its own questions and acknowledgments once, with the oldest line first. All of its contacts get the same text, also after closing, and any other contact is refused as if the tender didn't exist. In the buyers' record too, a version's line says which answer replaced or withdrew it. The other lines, labels and Outcomes, a version's time and size, and the writing of the CSV are only tested. So is that a supplier's record matches the buyers', and that a closed tender's stays the same.

**Mail (10, 13).** It's proved that the list to mail an answer to is just the bidders' contacts, and that all who have joined get the same words, while the rest only hear that there's news. It's also proved that a corrected answer's mail says so, and that a contact catches up on just their company's open tenders. The rest of the words are only tested. So is that each mail is queued and reaches the right address, even after a crash or two days of refusals.

**What's fixed (4, 6, 8, 9).** This is proved of every call that saves anything, even one that's added later. Only a buyer writes a tender, invites or publishes, and only a supplier asks or acknowledges for itself. No invitation, answer or acknowledgment is changed, removed or backdated, and a question keeps its words. The first invitation fixes the terms, so the closing date never gets earlier. Only a material answer replaces or withdraws a document, or corrects a material answer. A closed tender gets no new or changed invitation, question, answer or acknowledgment, a supplier keeps its past names, and no contact moves to another supplier.

**Accounts (8, 9).** It's proved that no call gives a contact a buyer's role. That leaves out the admin whom the settings name, so it's only tested that ADMIN_EMAIL doesn't promote a contact. A proof can't follow Stet's accounts, so the server checks on every change that nobody changes sides, and that the name of someone who has joined stays as it is.

## Limits
- The proofs of secrecy leave out how long a reply takes, how Stet makes an id, and whatever a buyer writes or uploads. A latecomer can tell that it wasn't the first, if an answer is older than its invitation.
- Nothing mends a mistyped closing date after the first invitation, so check it in the draft.
- A contact's link lasts a week. After that they still show as invited, and the buyer isn't told.
- A record has an extra apostrophe wherever Excel might see a formula, even inside an answer.
- The page names a file that's too large, but a script that sends one anyway is only told that it's too large.
- The files are tested to outlast a copy of the stopped server's data, but out/backup itself hasn't been tried with them.

### How a buyer can still favor one supplier
The proofs don't stop a buyer who sets out to do this. The owner has accepted each of these ways.

- A buyer chooses each supplier's contacts, so can join as one, and then ask and acknowledge for it. Its other contacts see that address but can't remove it, and it can be made to look familiar or to carry a message.
- A buyer can link a vague public answer to one private question, so that only its asker understands it.
- A buyer can write to one supplier in a tender that has no other bidder. That tender can never be deleted, and every buyer sees it.
- A supplier sees that its question was set aside, so a buyer can use that to say yes or no to it alone.
- A buyer can give one supplier a head start by disabling its rivals' contacts. They catch up once they're enabled, but get no more time.

### What the wording check misses
The check catches slips that would give a bidder away. The buyer still has to read what they send, and can accept a warning without reading it.

- It reads only a file's name, and the bytes go out as they came. So the buyer has to check the contents and the author's details, such as a PDF's properties, comments, tracked changes and hidden sheets.
- It misses a word of under four letters, such as Ama, so a short former name such as "Rio" gives no warning. It also misses a number, initials in place of a name, a misspelling and a nickname.
- It misses a name that's run together, inside a longer word, or split over two lines, as "Asan-" and then "te" can be when pasted from a PDF. So "Annex.B.S.A.C.O.pdf" is missed, just as "Annex.BSACO.pdf" is.
- The dots may decide where initials aren't in capitals. The former name "A.c.a." gives a warning and "Aca" doesn't. For a bidder "SACO", "s.a. c.o." is caught and "sa co" isn't.
- It misses a name that's only common words, without its ending, such as "The Cocoa Company" without its Ltd.
- It misses a hint, such as a country, a port or a volume, and part of an address, such as its domain.
- It misses a private question that's paraphrased, translated, quoted seven words at a time, or from another tender, and one of a word or two that's an answer's whole text. The terms and the files' names aren't compared with questions.
- It can't know a name that it was never told, or one that's added afterwards, by renaming a bidder or giving it a contact.
- It doesn't look for a supplier that isn't invited. If that's invited later the buyer is warned then, but what has gone out can no longer change.

It can also refuse too much. A name such as "Organic Cocoa Ltd" keeps "organic cocoa" out of that tender's answers for good, since a former name of two words is refused too.

## The code
src/ is the server, site/ is the page, and share/ is what both use. Start with src/state.stet for what's saved, src/rules.stet for what's fixed, and src/access.stet for who may see what. Each proof is beside its code, apart from those in src/secrecy.stet. `stet run --watch` rebuilds as you edit, and serves the board at http://127.0.0.1:8081. This runs all of the checks, which takes about 17 minutes and needs Chromium:

    stet prove --thorough && stet test --thorough --scripts

The page uses Stet's look, data table, uploads, dialogs, toasts, tabs, menus, tooltips and MultiSelect. It leaves out diff_view, because a supplier should read a correction whole; panes, because the side column is one fixed card that moves below on a phone; and shortcuts, because people visit briefly. An answer's files skip the uploads' queue, because they're sent with the answer in one request. Questions and answers are cards and not table rows, since they're paragraphs.

## Putting it online
Stet's pages are experimental, and `stet doc KNOWN.pages` lists their known bugs.

For a hosting service, run `stet release --verify --target x86_64-linux-gnu` and then `stet deploy docker`, which adds a Dockerfile and out/backup. Ship everything in out/, and give it these settings. `stet doc DEPLOY BACKUPS` has the rest.
- HOST=0.0.0.0 serves other machines, and PORT is 8080 by default. HOSTS lists the names that people call it by, separated by commas, such as notes.example.com or a router's nas.lan or nas.fritz.box. The server refuses any other, apart from an address or a local name such as localhost.
- STET_BEHIND_PROXY=https says that a proxy in front of it handles TLS. With no proxy, as on a local network, set it to `none`. Passwords and cookies then travel unencrypted. A proxy has to let through a request of 51 MB, which is an answer with five full-size files.
- DATA is the folder that it saves in, which has to be on a disk that lasts. After the first start, set DATA_THERE=1, so that it won't start empty if that disk is missing. The documents are in it too, under blobs/. Back it up with `out/backup --from FOLDER --to NEW_FOLDER`, which includes them, and never with cp.
- ADMIN_EMAIL and ADMIN_PASSWORD add an admin. Use an address that's yours, since its mail can reset the password. If no admin can sign in, a new address adds another. Any admin can demote or disable the others.
- SMTP is the mail relay's HOST:PORT, and SMTP_LOGIN is user:password@HOST if it needs a login. MAIL_FROM is the sender's address, and SITE_URL is where a mail's links lead.
