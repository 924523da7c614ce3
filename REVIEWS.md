# Reviews

## 8 January 2027, at 9a2f1c9
Two bugs, both in the check for a bidder's name. I found none in the closing date, in who can see what, or in what's saved.

### What I tried
- **The built server, with a mail relay:** a stranger, a repeated call, eight replacements of one version at once, and a restart after a kill. Control characters in titles, answers and file names, and the same bytes under several names. Nine dead addresses among twelve, which held up nobody. Twelve suppliers with 200 full-size questions each, after which an answer took 0.9 s. A stored file that's cut short, altered or missing, which gives a 503 and never the wrong bytes.
- **The page:** a reload after going back from a warning, a lost reply and a second press, pressing Undo or Cancel while the form waits, a session that ends under a confirmation, two suppliers at one browser, a closing date in 9999, and a phone. A supplier's open page was sent nothing when a rival asked.
- **The wording check,** with about twenty company names in several spellings each.
- **Not tried:** Excel itself, and out/backup, which `stet deploy backup` couldn't write with this copy of Stet.

### Bugs
**1. A bidder's whole name goes out with no refusal or warning, if the dots in its ending differ.**
- Input: invite "Cacao SA" and "Río Verde S.A.". Publish the answer "Cacao S.A. asked about bags."
- Right: it's refused. NOTES.md says that such a name counts when it has its ending, and this has. It tells a rival who is bidding, and an answer can't be taken back. The other way round is refused: a bidder "Cacao S.A.", written "Cacao SA".
- Seen: the confirmation had no warning. Río Verde's contact read the sentence on the board, and was mailed it.
- The same happens with "Cacao BV" written "Cacao B.V.", "Cacao S.A. de C.V." written "Cacao SA de CV", and "The Cocoa Company Ltd" written "The Cocoa Company". For each of the four, the review also passed a file name such as "Cacao S.A. prices.pdf", and an invitation to terms that had the sentence gave no warning.

**2. While "S.A.C.O." is a bidder, no answer can say "it's a", even after it's renamed.**
- Input: invite "S.A.C.O.". Publish the answer "No, it's a firm date." Then rename the supplier "Société Africaine de Cacao", and try again.
- Right: it's published, since it has nobody's name. NOTES.md also says that renaming a bidder frees a word.
- Seen: it's refused both times, with "This names S.A.C.O., which would tell the others who is bidding." The buyer can't overrule that, and isn't told which words to change. "There’s a limit of 7.5%." and "Not from the U.S.A." are refused too.

### For the owner to decide
I saw each of these. NOTES.md or README.md allows or names most of them, but each could hurt someone.

1. **Ticking a question is another way to answer one supplier alone,** and NOTES.md doesn't list it. Asante asks "Would 3,100 a tonne win?". The buyer ticks that, and publishes "A general point" with "Yes, but aim lower." Everyone reads the words, but only Asante sees which question they answer.
2. **A name of two ordinary words keeps them out of every answer for good.** With "Organic Cocoa Ltd" invited, "We only buy organic cocoa." is refused, even if the tender's title has those words. Renaming the bidder doesn't help, since its former name counts. Should that be a warning?
3. **The record adds apostrophes inside an answer.** A list's line "- 60 kg bags" becomes "'- 60 kg bags", and the answer "-5% on weight" becomes "'-5% on weight". That guards against formulas, but these are in the middle of a cell, and suppliers file this copy with their bids.
4. **A reload brings back an answer's text without its changes to the documents.** "Use the attached sheet." then went out with no file, and the old Prices.xlsx stayed current. The form always says that the choices aren't kept, but nothing says that some were just lost.
5. **Short names and short questions pass unremarked.** "Ama and Rio ask: May we ship from Takoradi in May?" was published with no warning, though it names two bidders and has a private question word for word. "JB Cocoa" for "J.B. Cocoa Sdn Bhd" gets no warning either.
6. **A supplier that's invited at 23:00 on the closing date gets one hour,** since an invitation doesn't move the date.

## 8 January 2027, at 997621b
A second review of the same code, so the two bugs above still stand. This one looked elsewhere, and found two more: one in the mail, and a small one in the check for a supplier's own words. Neither loses data or gives a bidder away.

### What I tried
- **Mail:** eighteen odd addresses, with and without a relay that takes accents. Long lines, lone dots and an encoded-looking title all arrived as typed. A relay that fails for one answer and is back for the next.
- **Accounts:** two admins demoting each other at once, 40 times, which always left one. Restarting with a disabled or a new ADMIN_EMAIL, and invitations that expire or are disabled.
- **What's saved:** data from the build at f32a962, which upgraded with the same record and sent its waiting mail. A log that's cut short and a second server on one folder, which both refuse to start. Deleting a draft that has the same bytes as a published file.
- **Size and slow lines:** 300 full-size answers and 62 bidders, where the slowest call that I timed took 1.7 s. A 50 MB answer sent over 400 s, and a download over 333 s.
- **Signs of a rival:** a reply's headers and ids, a mail's headers, the requests that keep a page up to date, and guessing an address at sign-in. Only the time showed anything: a rival's 200 questions added under 0.05 ms to a supplier's list.
- **The page:** leaving or reloading while an answer is on its way, Back under a confirmation, double clicks, a reloaded correction, a colleague changing the terms under an invitation, ten minutes offline, typing as the tender closes, and a supplier at the buyers' addresses.
- **Not tried:** Excel and out/backup, as before.

### Bugs
**1. A corrected answer can be mailed after its correction, with nothing to say that it's wrong.**
- Input: have the relay reply "451 later". Publish the material answer "Up to 9%." to "What moisture is allowed?". Eight seconds later, let the relay take mail again, and correct that answer to "Up to 7%."
- Right: the correction is the last that a supplier hears, or else the late mail says that it has been corrected. NOTES.md promises no order for mail, but the board strikes that answer through, and a supplier could price a bid on it.
- Seen: "Material answer 2" came at once. "Material answer 1" came 292 s later, dated then, so it's the newest in the inbox. It says "Answer: Up to 9%." and "This could change your bid. Please acknowledge it.", with no word of answer 2. Only the numbers give the order away.
- Documents go the same way. After three hours of "452" replies, as for a full mailbox, Luis was mailed "Replaces Prices B.xlsx with Prices C.xlsx, version 3", and then "Replaces Prices.xlsx with Prices B.xlsx, version 2".

**2. A short sentence from the terms is refused as a supplier's own words, once a supplier has quoted it.**
- Input: the description is "We buy 40 tonnes. Payment is in Swiss francs. Bids go to our office." Ama asks "Payment is in Swiss francs?". Answer "Which currency do you pay in?" with "Payment is in Swiss francs."
- Right: it's published. NOTES.md says "Words that are in the terms or on the board already don't count."
- Seen: it's refused with "These are a supplier's own words, which could give it away. Reword them." Putting "Yes." in front gets it through. With that on the board too, the bare sentence is still refused.

### For the owner to decide
I saw each of these, and none breaks a rule in NOTES.md.

1. **A latecomer's record ends with documents that no longer apply.** Answer 1 replaced Prices.xlsx and withdrew Specification.pdf, and Sambirano was invited the next day. Its record's last two lines are "Document sent with the terms" for those two, with an empty Outcome. Read from the top, both look current, and the supplier files this with its bid.
2. **The first invitation's confirmation doesn't give the closing date that it fixes.** With 2028 typed for 2027, it only said that the terms can't change. The date is on the screen behind it. After that, nothing can bring the date forward, or close or cancel the tender.
3. **A contact whose link has died still shows as "Invited".** That happens after a week, or on being disabled and enabled before joining. Their own request for a new link then mails nothing, so they have to ask the buyer, who isn't told. Enabling them even mails "accept your invitation", when that link no longer works.
4. **A tender's address without its last part, /tenders/ID, shows an empty Answers tab,** even when there's a material answer. No link leads there, but someone who shortens one would see no answers.
5. **A name that's split over two lines gets no warning,** as in "Asan-" and then "te Cocoa asked", which pasting from a PDF can give. README.md's list of what the check misses doesn't name that.
