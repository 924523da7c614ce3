# Notes

## Open questions
The brief doesn't settle these. Each says what the app does today. The first two are ways round a rule below, so settle them before a real tender.

- **Should a second tender with one bidder be refused?** It isn't. So a buyer could write to one supplier in the title, description or answers of a tender made just for that. The app can't tell that from a real tender, but it can never be deleted, and every buyer sees it.
- **Should a supplier see that its question was set aside?** It does, so a buyer can say yes or no to it alone, as with "Set this aside if bulk is fine". The other way is to show it as waiting for good.
- **Do public holidays count as weekdays?** They do. The brief says weekdays, and holidays differ between cantons and between the suppliers' countries. So an answer on the Wednesday before Easter leaves three working days.
- **Can an answer reopen a tender that has closed?** No, it's refused, since the bids may have been opened by then. An answer on the closing date itself is in time.
- **At what hour does a tender close?** At the end of its closing date, Swiss time, so that all five weekdays are whole ones.
- **Does a late invitation move the closing date?** No, only a material answer does. The newcomer sees every earlier answer, and has the material ones to acknowledge.
- **May a buyer extend a tender by hand?** No, since the brief gives a formula for the date.
- **Must a tender have two bidders before anything is answered?** No. With one invited, that one is everyone, and whoever is invited later reads the same answers.

## Rules that always hold
Who may see and do what:

- A **supplier** is a company, and its **contacts** sign in for it. They see the tenders that it's invited to, every answer in those, their own company's questions and acknowledgments, and who has joined for it. They ask, withdraw a question and acknowledge.
- A **buyer** sees everything. Buyers write tenders, keep the list of suppliers and their contacts, invite them, publish answers and set questions aside.
- An **admin** is a buyer who also adds and disables buyers.
- Nobody else sees anything, and nobody can join without an invitation.

The rules:

1. A supplier never sees who asked a question, or another supplier's own words.
2. A supplier never learns who else is bidding, how many are, or what they've acknowledged.
3. The buyer can't answer one supplier alone. Every invited supplier sees the same answers, from the same moment. No supplier is shown a name that a buyer typed, even its own, or the address of someone who hasn't joined.
4. The closing date is the later of the original date and five weekdays after the latest material answer.
5. A published answer is never changed or removed, and never backdated.
6. Once a supplier is invited, the tender's terms and its original date are fixed, and the invitation can't be taken back.
7. A supplier is shown as up to date only if it has acknowledged every material answer.
8. Only a supplier's own contacts can ask or acknowledge for it. An acknowledgment is never changed or removed.
9. A question's words never change. It only counts as answered by an answer that's published to everyone at that moment.
10. Once a tender has closed, nothing in it changes, down to the names in its record.
11. A contact works for one supplier, and never becomes a buyer.
12. An answer or an invitation with a match goes out only once a buyer has accepted that match, however it's sent to the server. Suppliers never learn of a warning.
13. An address that hasn't joined is told nothing of a tender's contents.
14. An answer is published only with the closing date that the buyer confirmed. If midnight or a colleague's answer has changed that, they're asked again.

## Other rules that a user would notice
- An answer's day is the date in Switzerland, and isn't one of the five weekdays. An answer on a Saturday or a Sunday leaves until Friday.
- A tender is a draft until its first invitation. A draft can be edited or deleted, and its date can't be set in the past.
- One answer can settle several questions, or none. Suppliers can't tell which, except for their own.
- A buyer can set a question aside, and reopen it. Its supplier sees that, but gets no reason, which would be a private answer.
- To correct an answer, the buyer publishes another. The old one stays, struck through, and can't be corrected twice. If it was material, so is the correction, and both need acknowledging.
- An answer is refused if it has an invited company's name, with or without a common ending such as Ltd, or a contact's address. A contact's name and a company's former name count too, unless they're a single word.
- A name that's only words such as cocoa, cacao or beans needs its ending to count. To use any other word that's a bidder's whole name, the buyer has to rename that bidder.
- An answer is also refused if it repeats a private question, or contains one of eight words or more, or if its reworded question has eight words in a row from one. Words that are in the terms or on the board already don't count.
- A buyer is warned of each **match**, and can go back or accept it. A refusal can't be accepted. A match is:
  - in either part of an answer, a word of four letters or more from a bidder's present or former name, or from a contact's name, even one who is disabled or hasn't joined. Digits aren't letters, and legal forms and words such as cocoa don't count.
  - in an answer's text, eight words in a row from one of that tender's private questions, unless they're public already.
  - on inviting a supplier, such a word of theirs in the title, the description or a published answer, or a name or address of theirs that an answer would be refused for.
- The warning quotes each match as it was compared, in lower case with no accents or punctuation. Accepting a word doesn't cover the next answer that has it.
- A supplier can be renamed at any time. Open tenders follow that, and a closed one keeps the name that it closed with. A supplier is never removed, and a person's name is fixed once they've accepted their invitation.
- Buyers add a supplier's contacts, and it doesn't approve them. Under Colleagues, each contact sees the address of everyone who has joined for their company, with the disabled ones marked.
- A contact reads "you" or a colleague's address for who asked or acknowledged, and their own address in the header. Buyers read the names.
- One contact's acknowledgment counts for the company. With no material answers, every supplier is up to date.
- A supplier can ask up to 200 questions about one tender, counting withdrawn ones.
- Contacts are mailed each invitation and each answer, and buyers are told of each question. A disabled person gets no mail and can't sign in, and the buyer is warned if nobody can sign in for a bidder.
- Until someone has joined, each of those mails says only that there's news, and to accept their invitation or ask for a new link. That goes for an invited buyer too.
- A contact who joins or is enabled again gets one mail for each open tender that their company is invited to. It has the title, the link, and the closing date and number of answers as they are when it's sent. One who is enabled but hasn't joined only hears that there's news.
- A mail about a tender that fails or is refused is tried again for three days. After that it's dropped, and only the server's log says so.
