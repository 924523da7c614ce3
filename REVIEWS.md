# Reviews

## 8 January 2027, at 9a2f1c9
Two bugs, both in the check for a bidder's name. I found none in the closing date, in who can see what, or in what's saved.

### What I tried
- **The built server, with a mail relay:** a stranger, a repeated call, eight replacements of one version at once, and a restart after a kill. Control characters in titles, answers and file names, and the same bytes under several names. Nine dead addresses among twelve, which held up nobody. Twelve suppliers with 200 full-size questions each, after which an answer took 0.9 s. A stored file that's cut short, altered or missing, which gives a 503 and never the wrong bytes.
- **The page:** a reload after going back from a warning, a lost reply and a second press, pressing Undo or Cancel while the form waits, a session that ends under a confirmation, two suppliers at one browser, a closing date in 9999, and a phone. A supplier's open page was sent nothing when a rival asked.
- **The wording check,** with about twenty company names in several spellings each.
- **Not tried:** Excel itself, and out/backup, which `stet deploy backup` couldn't write with this copy of Stet.

### Bugs
**1. A bidder's whole name goes out with no refusal or warning, if the dots in its ending differ.**
- Input: invite "Cacao SA" and "Río Verde S.A.". Publish the answer "Cacao S.A. asked about bags."
- Right: it's refused. NOTES.md says that such a name counts when it has its ending, and this has. It tells a rival who is bidding, and an answer can't be taken back. The other way round is refused: a bidder "Cacao S.A.", written "Cacao SA".
- Seen: the confirmation had no warning. Río Verde's contact read the sentence on the board, and was mailed it.
- The same happens with "Cacao BV" written "Cacao B.V.", "Cacao S.A. de C.V." written "Cacao SA de CV", and "The Cocoa Company Ltd" written "The Cocoa Company". For each of the four, the review also passed a file name such as "Cacao S.A. prices.pdf", and an invitation to terms that had the sentence gave no warning.

**2. While "S.A.C.O." is a bidder, no answer can say "it's a", even after it's renamed.**
- Input: invite "S.A.C.O.". Publish the answer "No, it's a firm date." Then rename the supplier "Société Africaine de Cacao", and try again.
- Right: it's published, since it has nobody's name. NOTES.md also says that renaming a bidder frees a word.
- Seen: it's refused both times, with "This names S.A.C.O., which would tell the others who is bidding." The buyer can't overrule that, and isn't told which words to change. "There’s a limit of 7.5%." and "Not from the U.S.A." are refused too.

### For the owner to decide
I saw each of these. NOTES.md or README.md allows or names most of them, but each could hurt someone.

1. **Ticking a question is another way to answer one supplier alone,** and NOTES.md doesn't list it. Asante asks "Would 3,100 a tonne win?". The buyer ticks that, and publishes "A general point" with "Yes, but aim lower." Everyone reads the words, but only Asante sees which question they answer.
2. **A name of two ordinary words keeps them out of every answer for good.** With "Organic Cocoa Ltd" invited, "We only buy organic cocoa." is refused, even if the tender's title has those words. Renaming the bidder doesn't help, since its former name counts. Should that be a warning?
3. **The record adds apostrophes inside an answer.** A list's line "- 60 kg bags" becomes "'- 60 kg bags", and the answer "-5% on weight" becomes "'-5% on weight". That guards against formulas, but these are in the middle of a cell, and suppliers file this copy with their bids.
4. **A reload brings back an answer's text without its changes to the documents.** "Use the attached sheet." then went out with no file, and the old Prices.xlsx stayed current. The form always says that the choices aren't kept, but nothing says that some were just lost.
5. **Short names and short questions pass unremarked.** "Ama and Rio ask: May we ship from Takoradi in May?" was published with no warning, though it names two bidders and has a private question word for word. "JB Cocoa" for "J.B. Cocoa Sdn Bhd" gets no warning either.
6. **A supplier that's invited at 23:00 on the closing date gets one hour,** since an invitation doesn't move the date.
