# Notes

## Rules that always hold
Who may see and do what:

- A **supplier** is a company, and its **contacts** sign in for it. They see the tenders that it's invited to, every answer and document in those, their own company's questions and acknowledgments, and who has joined for it. They ask, withdraw a question, acknowledge and download their company's record, and can't upload anything.
- A **buyer** sees everything. Buyers write tenders and upload their documents, keep the list of suppliers and their contacts, invite them, publish answers and set questions aside.
- An **admin** is a buyer who also adds and disables buyers.
- Nobody else sees anything, and nobody can join without an invitation.

The rules:

1. **A supplier learns nothing of a rival.** It never sees who asked a question or another supplier's own words, and never learns who else is bidding, how many are, or what they've acknowledged. Nor does it learn of a warning that a buyer was given.
2. **The buyer can't answer one supplier alone.** Every invited supplier sees the same answers and can download the same versions, from the same moment. No supplier is shown a name that a buyer typed, even its own, or the address of someone who hasn't joined. README.md lists the ways round this that the owner has accepted.
3. **The closing date** is the later of the original date and five weekdays after the latest material answer.
4. **What has gone out is fixed.** An invitation can't be taken back, and the first one fixes the terms, with the original date and the draft's documents. A published answer is never changed, removed or backdated, and a version that has gone out never changes or disappears. From then on only an answer changes the documents, and it appears together with its changes or not at all. Only a material one replaces or withdraws a document, and only its current version.
5. **Only what a buyer has confirmed goes out,** however it's sent to the server. That's each match in an answer or an invitation, an answer's closing date, and an invitation's versions. If midnight or a colleague has changed one of those, the buyer is asked again.
6. **Only a supplier's own contacts ask or acknowledge for it.** A question's words never change, and an acknowledgment is never changed or removed. A question only counts as answered by an answer that's published to everyone at that moment.
7. **A supplier is shown as up to date** only if it has acknowledged every material answer.
8. **Once a tender has closed, nothing in it changes,** down to the names in its record.
9. **A contact works for one supplier,** and never becomes a buyer.
10. **An outsider is told nothing of a tender's contents.** That goes for an address that hasn't joined. A contact whose company isn't invited gets the same reply for a file or a record as if it didn't exist.
11. **A download is saved as a file,** and never run as a page of the board.
12. **A supplier's record is whole.** It has every answer and every version that went out, with the same words and SHA-256 as the buyer's, and each of its own questions and acknowledgments, once. All of its contacts get the same file.
13. **Nothing stale is passed off as current.** When it's sent, no mail does that with a corrected answer or with a version that's been replaced or withdrawn. No record does it with such a version.
14. **Where initials are in capitals, their dots never decide** whether a buyer is refused or warned.

## Other rules that a user would notice

### Dates
- An answer's day is the date in Switzerland, and isn't one of the five weekdays. An answer on a Saturday or a Sunday leaves until Friday.
- Public holidays count as weekdays, so an answer on the Wednesday before Easter leaves three working days.
- A tender closes at the end of its closing date, Swiss time. An answer on that day is in time, and a later one is refused, so nothing reopens a tender.
- A buyer can't extend the closing date by hand, and a late invitation doesn't. The newcomer sees every earlier answer, and has the material ones to acknowledge.
- A tender is a draft until its first invitation. A draft can be edited, or deleted with its documents, and its date can't be set in the past.

### Questions and answers
- A supplier can ask up to 200 questions about one tender, counting withdrawn ones.
- One answer can settle several questions, or none. Suppliers can't tell which, except for their own.
- A buyer can set a question aside, and reopen it. Its supplier sees that, but gets no reason, which would be a private answer.
- To correct an answer, the buyer publishes another. The old one stays, struck through, and can't be corrected twice. If it was material, so is the correction, and both need acknowledging.
- One contact's acknowledgment counts for the company, and downloading a file or a record acknowledges nothing. With no material answers, every supplier is up to date.
- An answer's text stays in its form until it's published. After that nothing says that it may be lost, however often the buyer had to confirm it. Its files stay on the buyer's device until they confirm, and after a reload its changes have to be chosen again.

### The wording check
- An answer is refused if it, or the name of a file that it brings, has an invited company's name, with or without a common ending such as Ltd, or a contact's address. A contact's name and a company's former name count too, unless they're a single word. A file's name is checked again if a replacement keeps it, but not when it's withdrawn.
- A name that's only words such as cocoa, cacao or beans needs its ending to count. To use any other word that's a bidder's whole name, the buyer has to rename that bidder.
- "S.A." is the one word "SA", also in a count of words, and "U.S.A." doesn't have "SA". Initials that are spaced out, as in "S. A. C. O.", still name a bidder.
- An answer is also refused if it repeats a private question, or contains one of eight words or more, or if its reworded question has eight words in a row from one. Words that are public already don't count. A question of any length is public if all of its words are in a row in the title, the description or one part of a published answer.
- An answer's text of one or two words is never refused as a supplier's own, though a reworded question is. There words are counted by their spaces, so "It's fine." and "About 7.5%." are two each.
- A buyer is warned of each **match**, and can go back or accept it. A refusal can't be accepted. A match is:
  - in either part of an answer, or the name of a file that it brings, a word of four letters or more from a bidder's present or former name, or from a contact's name, even one who is disabled or hasn't joined. Digits aren't letters, and legal forms and words such as cocoa don't count. Two or three letters are enough where they're a whole former name or contact's name, and it has them in capitals or with dots, as in "A.C.A.".
  - in an answer's text, eight words in a row from one of that tender's private questions, unless they're public already.
  - on inviting a supplier, such a word of theirs in the title, the description, a published answer or the name of any version of a document, or a name or address of theirs that an answer would be refused for.
- The warning quotes each match as it was compared, in lower case with no accents or punctuation. Accepting a word doesn't cover the next answer that has it.

### Documents
- A draft has up to ten documents. An answer makes up to five changes, each of which adds, replaces or withdraws one, and none twice. Answers can take a tender past ten.
- A file is of any kind, from 1 to 10,000,000 bytes, with a name of up to 100 characters. A refusal names the file, and says why.
- No two current documents have the same name, ignoring case. That's judged after all of an answer's changes, so one answer can free a name and use it.
- A document starts at version 1, and each replacement is the next version, under any name. A file that's added under a withdrawn one's name is a new document. Correcting an answer doesn't undo its changes.
- A version's date is its answer's, or else the day that it was added to the draft. The day of the first invitation would tell a latecomer that it has a rival.
- An invitation's confirmation lists every version that the newcomer will get. Each confirmation that sends a file asks the buyer to check its contents and its author's details.

### Records
- A record has a line for each version that went out, with its name, version, size and SHA-256, and one for each withdrawal. Once a version is no longer current, the line that brought it has the Outcome "Replaced by answer N" or "Withdrawn by answer N".
- A supplier's record is the buyer's without the Supplier column or any other supplier's lines. Person is the address of whoever asked or acknowledged, even if they're disabled, and never "you".
- In the buyer's record, a draft's documents went out with the first invitation. In a supplier's they went out with its own, since the time of the first would give a rival away. So a latecomer's has the earlier answers above its invitation, and then all of the draft's documents, even one that those answers replaced or withdrew.

### People
- A supplier can be renamed at any time. Open tenders follow that, and a closed one keeps the name that it closed with. A supplier is never removed, and a person's name is fixed once they've accepted their invitation.
- Buyers add a supplier's contacts, and it doesn't approve them. Under Colleagues, each contact sees the address of everyone who has joined for their company, with the disabled ones marked.
- On the page, a contact reads "you" or a colleague's address for who asked or acknowledged, and their own address in the header. Buyers read the names.
- A disabled person gets no mail and can't sign in, and the buyer is warned if nobody can sign in for a bidder.

### Mail
- Contacts are mailed each invitation and each answer, and buyers are told of each question.
- Mail attaches nothing. An invitation's mail names the documents that are current when it's sent, and an answer's mail names its changes.
- Mail can arrive in any order. If an answer has been corrected by the time its mail is sent, the subject has "(corrected)", and the first line names the answer that corrected it. If a file that it brought has been replaced or withdrawn by then, that file's line says by which answer.
- Until someone has joined, each mail about a tender says only that there's news, and to accept their invitation or ask for a new link. That goes for an invited buyer too, and for a contact who is enabled again.
- A contact who joins or is enabled again gets one mail for each open tender that their company is invited to. It has just the title, the link, and the closing date and number of answers as they are when it's sent.
- A mail about a tender that fails or is refused is tried again for three days. After that it's dropped, and only the server's log says so.
