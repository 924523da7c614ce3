// Catches the slips by which a buyer's words would give a bidder away. A plain one is refused, and
// a likely one is a Match, which the buyer is warned of and may accept. Matches are found again in
// the change that would send them out, and are never saved, so no supplier can learn of one.
//
// It can't catch a hint, such as a port that only one bidder uses, so the buyer still has to read
// what they publish.
import calls { CallError }
import server/backend { User }
import server/members { Members }
import ../share/confirming
import ../share/file_rules
import ./access
import ./account
import ./copying { Sources }
import ./naming { Name }
import ./revisions { NewChange }
import ./state { NumberedAnswer, State, Supplier }
import ./wording { Word, is_a_word_or_two, words_of }

pub type Place =
  | new_question
  | new_text
  | title
  | description
  | answer(number: Int)
  | file(name: Text)

pub type Source = name(Name) | private_question

// Some words that could give this supplier away.
pub data Match { place: Place, words: Text, source: Source, supplier: Text }

// Fails with the first refusal that applies, and otherwise returns what to warn of.
pub fn of_answer(
  db: State,
  accounts: Members,
  user: User,
  tender_id: Str,
  new_question: Str,
  new_text: Str,
  changes: [NewChange],
) -> List<Match> {
  (question, text) = (Part(:new_question, new_question), Part(:new_text, new_text))
  files = revisions.new_files(changes).map(file => Part(:file(file.name), file.name))
  bidders = db.invited_to(tender_id).map(id => Bidder(db, accounts, user, id))

  refuse_name(question, bidders)
  sources = sources_of(db, user, tender_id)
  refuse_repeat(question, sources)
  refuse_name(text, bidders)

  // A reply such as "Yes." is nobody's own.
  if not is_a_word_or_two(new_text) { refuse_repeat(text, sources) }
  for file in files { refuse_name(file, bidders) }

  // Any question can be reworded, but the text may need a clause that a supplier has quoted too.
  // So a passage is refused in the question, and only warned of in the text.
  refuse_passage(question, sources)

  name_matches([question, text] + files, bidders) + passage_matches(db, user, text, sources)
}

// What's public can't be reworded, so nothing is refused. Inviting a supplier a second time sends
// nothing, so this only looks for the newcomers.
pub fn of_invitation(
  db: State,
  accounts: Members,
  user: User,
  tender_id: Str,
  supplier_ids: [Text],
) -> List<Match> {
  var parts = public_texts(db, user, tender_id).map(((place, text)) => Part(place, text))
  for entry in access.documents(db, user, tender_id) {
    parts.push(Part(:file(entry.document.name), entry.document.name))
  }

  newcomers = Set.of(supplier_ids).filter(id => not db.invitations.has((tender_id, id)))
  name_matches(parts, newcomers.into_list().map(id => Bidder(db, accounts, user, id)))
}

pub fn check_accepted(matches: [Match], accepted: [Match]) {
  if not matches.all(found => accepted.has(found)) {
    fail calls.invalid("This could give a bidder away. Read the warning, and accept it first.")
      .with_code(confirming.ask_again)
  }
}

// ## Refusals

fn refuse_name(part: Part, bidders: [Bidder]) {
  for bidder in bidders {
    name = naming.first_named(part.words, bidder.names) else continue
    why: Text = "names {name}, which would tell the others who is bidding."
    if part.place is :file(file_name) { fail file_rules.refusal(file_name, why) }
    fail at_field(part, "This {why}")
  }
}

fn refuse_repeat(part: Part, sources: Sources) {
  if sources.is_repeated_in(part.words) {
    fail at_field(part, "These are a supplier's own words, which could give it away. Reword them.")
  }
}

fn refuse_passage(part: Part, sources: Sources) {
  copied = sources.passages_in(part.words).first() else return
  fail at_field(
    part,
    "These are a supplier's own words, which could give it away: “{copied.words}”. Reword them.",
  )
}

// For an answer's question or its text.
fn at_field(part: Part, message: Str) -> CallError {
  calls.invalid(message, field: if part.place is :new_question { "question" } else { "text" })
}

// ## Warnings

fn name_matches(parts: [Part], bidders: [Bidder]) -> List<Match> {
  var matches = Set<Match>()
  for bidder in bidders {
    for part in parts {
      for (name, words) in naming.mentions(part.words, bidder.names) {
        matches.add(Match {
          place: part.place,
          words,
          source: :name(name),
          supplier: bidder.company,
        })
      }
    }
  }

  matches.into_list()
}

fn passage_matches(db: State, user: User, part: Part, sources: Sources) -> List<Match> {
  sources.runs_in(part.words).map(copied => Match {
    place: part.place,
    words: copied.words,
    source: :private_question,
    supplier: listed_supplier(db, user, copied.asker).name,
  })
}

// ## What's compared

// One of the texts that are checked.
data Part { place: Place, words: List<Word> }

fn Part.new(take place: Place, text: Str) -> Part { Part { place, words: words_of(text) } }

// `names` has every name that the company has had, and its contacts' names and addresses.
data Bidder { company: Text, names: List<Name> }

fn Bidder.new(db: State, accounts: Members, user: User, supplier_id: Str) -> Bidder {
  supplier = listed_supplier(db, user, supplier_id)
  var names: List<Name> = [Name { kind: :company, text: supplier.name }]
  for former in supplier.former_names {
    names.push(Name { kind: :former_company, text: former.name })
  }

  for contact_id in db.contacts_of(supplier_id) {
    names.push(Name { kind: :contact, text: account.name_of(db, contact_id) })
    if accounts.get(contact_id) is some(member) {
      names.push(Name { kind: :address, text: member.name })
    }
  }

  Bidder { company: supplier.name, names }
}

fn listed_supplier(db: State, user: User, id: Str) -> Supplier {
  access.supplier(db, user, id) else fail calls.not_found("There's no such supplier.")
}

fn sources_of(db: State, user: User, tender_id: Str) -> Sources {
  Sources(
    access.questions(db, user, tender_id).map(asked => (asked.supplier_id, asked.question.text)),
    public_texts(db, user, tender_id).map(((_, text)) => text),
  )
}

fn public_texts(db: State, user: User, tender_id: Str) -> List<(Place, Text)> {
  tender = access.tender(db, user, tender_id)
  var texts: List<(Place, Text)> = [(:title, tender.title), (:description, tender.description)]
  for NumberedAnswer { number, answer } in access.answers(db, user, tender_id) {
    texts.push((:answer(number), answer.question))
    texts.push((:answer(number), answer.text))
  }

  texts
}
