// Proves that no reply tells a supplier anything about a rival, or shows it a name that a buyer
// typed. Each proof runs one export on two stores that differ only in what the supplier may not
// know, and compares the replies or the refusals. An export that reads the accounts can't be run
// here, so it claims to return what a plain function does, and that's run. Nothing calls this code.
part secrecy_lemmas

import server/backend { Now, Tx, User }
import server/members { Member, Members }
import server/private_rows { Private }
import ./access { Colleague, buys, takes_part }
import ./acknowledgments
import ./answers
import ./documents
import ./questions
import ./record
import ./state { Question, QuestionText, State }
import ./tenders

// All that a contact may know. The stores can differ in anything else: who else exists or is
// invited, what those have asked and acknowledged, other tenders, and every name.
pub spec fn look_alike(a: State, b: State, user: User, own: Str) -> Bool {
  not buys(user)
    and a.contacts.row(user.id) == own
    and b.contacts.row(user.id) == own
    and (every id: Text { takes_part(a, user, id) == takes_part(b, user, id) })
    and (every id: Text {
      if takes_part(a, user, id) { a.tenders.row(id) == b.tenders.row(id) }
    })
    and (every key: (Text, Int) {
      if takes_part(a, user, key.0) { a.answers.row(key) == b.answers.row(key) }
    })
    and (every key: (Text, Text) {
      identical(own_question(a, own, key), own_question(b, own, key))
    })
    and (every key: (Text, Text, Int) {
      if key.1 == own { a.acknowledgments.row(key) == b.acknowledgments.row(key) }
    })
}

spec fn own_question(db: State, own: Str, key: (Text, Text)) -> Private<Question>? {
  if db.questions.row(key) is some(stored) and stored.owner == own { some(stored) } else { none }
}

// The same for the accounts, which can differ in anyone who works elsewhere or hasn't joined.
pub spec fn same_team(
  a: State,
  b: State,
  accounts_a: Members,
  accounts_b: Members,
  own: Str,
) -> Bool {
  every id: Text {
    joined(a, accounts_a, own, id) == joined(b, accounts_b, own, id)
  }
}

spec fn joined(db: State, accounts: Members, own: Str, id: Str) -> Member? {
  member = try accounts.get(id)
  if db.contacts.row(id) == own and not member.invited { some(member) } else { none }
}

type Outcome<T, E> = replied(T) | refused(E)

fn outcome<T, E>(call: fn() -> T fails E) -> Outcome<T, E> {
  :replied(call() catch refusal { return :refused(refusal) })
}

// ## Queries

pub fn answers_tell_nothing(a: State, b: State, user: User, own: Str, id: Text) -> ProofOnly<Bool>
    fails nothing {
  proved require look_alike(a, b, user, own)
  claim result

  proof same_answers(a, b, user, own, id)
  first = outcome(() => answers.list(user, a, id))
  second = outcome(() => answers.list(user, b, id))
  proof_only(identical(first, second))
}

pub fn documents_tell_nothing(a: State, b: State, user: User, own: Str, id: Text) -> ProofOnly<Bool>
    fails nothing {
  proved require look_alike(a, b, user, own)
  claim result

  proof same_answers(a, b, user, own, id)
  first = outcome(() => documents.list(user, a, id))
  second = outcome(() => documents.list(user, b, id))
  proof_only(identical(first, second))
}

// The route that sends a file gets it, or its refusal, from this.
pub fn downloads_tell_nothing(
  a: State,
  b: State,
  user: User,
  own: Str,
  id: Text,
  version_id: Text,
) -> ProofOnly<Bool> fails nothing {
  proved require look_alike(a, b, user, own)
  claim result

  proof same_answers(a, b, user, own, id)
  first = outcome(() => documents.download(a, user, id, version_id))
  second = outcome(() => documents.download(b, user, id, version_id))
  proof_only(identical(first, second))
}

// So each proof that takes a `team` can use the same one for both stores.
pub proof fn colleagues_tell_nothing(
  a: State,
  b: State,
  accounts_a: Members,
  accounts_b: Members,
  user: User,
  own: Str,
) {
  require look_alike(a, b, user, own), same_team(a, b, accounts_a, accounts_b, own)
  claim identical(access.colleagues(a, accounts_a, user), access.colleagues(b, accounts_b, user))

  same_members_sorted(
    access.colleagues(a, accounts_a, user),
    access.colleagues(b, accounts_b, user),
    (p, q) => p.id < q.id,
  )
}

pub fn questions_tell_nothing(
  a: State,
  b: State,
  user: User,
  own: Str,
  team: [Colleague],
  id: Text,
) -> ProofOnly<Bool> fails nothing {
  proved require look_alike(a, b, user, own)
  claim result

  proof same_questions(a, b, user, own, id)
  first = outcome(() => questions.listed(a, user, team, id))
  second = outcome(() => questions.listed(b, user, team, id))
  proof_only(identical(first, second))
}

pub fn receipts_tell_nothing(
  a: State,
  b: State,
  user: User,
  own: Str,
  team: [Colleague],
  id: Text,
) -> ProofOnly<Bool> fails nothing {
  proved require look_alike(a, b, user, own)
  claim result

  proof same_acknowledgments(a, b, user, own, id)
  first = acknowledgments.own_receipts(a, user, team, id)
  second = acknowledgments.own_receipts(b, user, team, id)
  proof_only(identical(first, second))
}

// The record also shows when the supplier itself was invited. A rival may have been invited before.
pub fn record_tells_nothing(
  a: State,
  b: State,
  user: User,
  own: Str,
  team: [Colleague],
  id: Text,
) -> ProofOnly<Bool> fails nothing {
  proved require look_alike(a, b, user, own)
  proved require a.invitations.row((id, own)) == b.invitations.row((id, own))
  claim result

  proof same_answers(a, b, user, own, id)
  proof same_questions(a, b, user, own, id)
  proof same_acknowledgments(a, b, user, own, id)
  first = outcome(() => record.own_sheet(a, user, team, id))
  second = outcome(() => record.own_sheet(b, user, team, id))
  proof_only(identical(first, second))
}

pub fn overview_tells_nothing(
  a: State,
  b: State,
  user: User,
  own: Str,
  now: Now,
  id: Text,
) -> ProofOnly<Bool> fails nothing {
  proved require look_alike(a, b, user, own)
  claim result

  proof same_overview(a, b, user, own, now, id)
  first = outcome(() => tenders.overview(user, a, now, id))
  second = outcome(() => tenders.overview(user, b, now, id))
  proof_only(identical(first, second))
}

pub fn tenders_tell_nothing(a: State, b: State, user: User, own: Str, now: Now) -> ProofOnly<Bool>
    fails nothing {
  proved require look_alike(a, b, user, own)
  claim result

  first = outcome(() => tenders.list(user, a, now))
  second = outcome(() => tenders.list(user, b, now))
  proof same_overviews(a, b, user, own, now)
  proof_only(identical(first, second))
}

// ## Mutations
// The stores still look alike afterwards, so a supplier learns nothing from a series of calls.

pub fn asking_tells_nothing(
  edit a: State,
  edit b: State,
  user: User,
  own: Str,
  edit tx_a: Tx,
  edit tx_b: Tx,
  id: Text,
  text: QuestionText,
) -> ProofOnly<Bool> fails nothing {
  proved require look_alike(a, b, user, own) and identical(tx_a, tx_b)
  claim result

  proof same_questions(a, b, user, own, id)
  proof same_closing_date(a, b, user, own, id)
  check_a = outcome(() => questions.asking_for(a, user, id, tx_a.now))
  check_b = outcome(() => questions.asking_for(b, user, id, tx_b.now))

  // Without this step, the search only just finishes.
  prove identical(check_a, check_b)

  first = outcome(() => questions.ask(user, edit a, edit tx_a, id, text))
  second = outcome(() => questions.ask(user, edit b, edit tx_b, id, text))
  prove if check_a is :refused(why) {
    identical(first, :refused(why))
  } else {
    first is :replied(_)
  }

  prove if check_b is :refused(why) {
    identical(second, :refused(why))
  } else {
    second is :replied(_)
  }

  prove if first is :replied(x) and second is :replied(y) { x == y }
  prove identical(first, second)
  prove if first is :replied(new) { a.questions.differs_only_at(old a.questions, (id, new)) }
  prove if second is :replied(new) { b.questions.differs_only_at(old b.questions, (id, new)) }
  prove if first is :replied(new) {
    identical(a.questions.row((id, new)), b.questions.row((id, new)))
  }

  proof_only(identical(first, second) and look_alike(a, b, user, own))
}

pub fn withdrawing_tells_nothing(
  edit a: State,
  edit b: State,
  user: User,
  own: Str,
  now: Now,
  id: Text,
  question_id: Text,
) -> ProofOnly<Bool> fails nothing {
  proved require look_alike(a, b, user, own)
  claim result

  proof same_closing_date(a, b, user, own, id)
  first = outcome(() => questions.withdraw(user, edit a, now, id, question_id))
  second = outcome(() => questions.withdraw(user, edit b, now, id, question_id))
  proof_only(identical(first, second) and look_alike(a, b, user, own))
}

pub fn acknowledging_tells_nothing(
  edit a: State,
  edit b: State,
  user: User,
  own: Str,
  now: Now,
  id: Text,
  number: Int,
) -> ProofOnly<Bool> fails nothing {
  proved require look_alike(a, b, user, own)
  claim result

  proof same_closing_date(a, b, user, own, id)
  first = outcome(() => acknowledgments.add(user, edit a, now, id, number))
  second = outcome(() => acknowledgments.add(user, edit b, now, id, number))
  proof_only(identical(first, second) and look_alike(a, b, user, own))
}
