// The likely slips that a buyer is warned of, and may accept. They're found again in the change
// that would send them out, and are never saved, so no supplier can learn of one.
import calls
import server/backend { User }
import server/members { Members }
import ../share/confirming
import ./access
import ./account
import ./copying
import ./naming { Name }
import ./revisions { NewChange }
import ./state { State }
import ./wording { Word, words_of }

pub type Place =
  | new_question
  | new_text
  | title
  | description
  | answer(number: Int)
  | file(name: Text)

pub type Source = name(Name) | private_question

// Some words that could give this supplier away.
pub data Match { place: Place, words: Text, source: Source, supplier: Text }

pub fn check_accepted(matches: [Match], accepted: [Match]) {
  if not matches.all(found => accepted.has(found)) {
    fail calls.invalid("This could give a bidder away. Read the warning, and accept it first.")
      .with_code(confirming.ask_again)
  }
}

pub fn in_answer(
  db: State,
  accounts: Members,
  user: User,
  tender_id: Str,
  question: Str,
  text: Str,
  changes: [NewChange],
) -> List<Match> {
  var parts: List<(Place, Text)> = [(:new_question, question), (:new_text, text)]
  for file in revisions.new_files(changes) { parts.push((:file(file.name), file.name)) }
  named = names_in(db, accounts, user, db.invited_to(tender_id), parts)
  private: List<(Text, Text)> =
    access.questions(db, user, tender_id).map(asked => (asked.supplier_id, asked.question.text))
  copied = copying.copied_runs(text, private, public_texts(db, user, tender_id))
  named + copied.map(((supplier_id, words)) => Match {
    place: :new_text,
    words,
    source: :private_question,
    supplier: company_name(db, user, supplier_id),
  })
}

// Inviting a supplier a second time sends nothing, so this only looks for the newcomers.
pub fn in_invitation(
  db: State,
  accounts: Members,
  user: User,
  tender_id: Str,
  supplier_ids: [Text],
) -> List<Match> {
  var public = public_places(db, user, tender_id)
  for entry in access.documents(db, user, tender_id) {
    public.push((:file(entry.document.name), entry.document.name))
  }

  newcomers = Set.of(supplier_ids).filter(id => not db.invitations.has((tender_id, id)))
  names_in(db, accounts, user, newcomers.into_list(), public)
}

fn names_in(
  db: State,
  accounts: Members,
  user: User,
  supplier_ids: [Text],
  texts: [(Place, Text)],
) -> List<Match> {
  split: List<(Place, List<Word>)> = texts.map(((place, text)) => (place, words_of(text)))
  var matches = Set<Match>()
  for supplier_id in supplier_ids {
    supplier = company_name(db, user, supplier_id)
    names = names_of(db, accounts, user, supplier_id)
    for (place, text) in split {
      for (name, words) in naming.mentions(text, names) {
        matches.add(Match { place, words, source: :name(name), supplier })
      }
    }
  }

  matches.into_list()
}

fn company_name(db: State, user: User, supplier_id: Str) -> Text {
  access.supplier(db, user, supplier_id)?.name
    else fail calls.not_found("There's no such supplier.")
}

// Every name that a company has had, and its contacts' names and addresses.
pub fn names_of(db: State, accounts: Members, user: User, supplier_id: Str) -> List<Name> {
  supplier = access.supplier(db, user, supplier_id) else panic("a supplier is never removed")
  var names: List<Name> = [Name { kind: :company, text: supplier.name }]
  for former in supplier.former_names {
    names.push(Name { kind: :former_company, text: former.name })
  }

  for contact_id in db.contacts_of(supplier_id) {
    names.push(Name { kind: :contact, text: account.name_of(db, contact_id) })
    if accounts.get(contact_id) is some(member) {
      names.push(Name { kind: :address, text: member.name })
    }
  }

  names
}

// Words that a supplier only quoted from these aren't private, and a correction may need them.
pub fn public_texts(db: State, user: User, tender_id: Str) -> List<Text> {
  public_places(db, user, tender_id).map(((_, text)) => text)
}

fn public_places(db: State, user: User, tender_id: Str) -> List<(Place, Text)> {
  tender = access.tender(db, user, tender_id)
  var texts: List<(Place, Text)> = [(:title, tender.title), (:description, tender.description)]
  for ((_, number), answer) in access.answers(db, user, tender_id) {
    texts.push((:answer(number), answer.question))
    texts.push((:answer(number), answer.text))
  }

  texts
}
