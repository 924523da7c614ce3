// The rules that every change has to follow, whichever mutation makes it. If one is broken, nothing
// is saved. Each `proved require` has the prover show that no mutation ever breaks that rule.
part of state

pub State is saved_state.Stored {
  keeps_members = true
  keeps_jobs = true
  keeps_files = true
  staff_role = Role.buyer.rank()  // The lowest rank for an export that takes `Staff`.

  fn rules(before: State, after: State, edit tx: Tx) {
    only_buyers = tx.keeps_rule(
      "only a buyer does a buyer's work",
      tx.role >= Role.buyer.rank() or leaves_buyers_tables(before, after, tx.user_id),
    )
    proved require only_buyers

    fixed_terms =
      tx.keeps_rule("an invitation is final, and fixes the terms", terms_stay(before, after))
    proved require fixed_terms

    real_invitations = tx.keeps_rule(
      "an invitation is to a listed supplier, and isn't backdated",
      are_real_invitations(before, after, tx.now),
    )
    proved require real_invitations

    own_questions =
      tx.keeps_rule("a question stays as its supplier asked it", questions_stay(before, after, tx))
    proved require own_questions

    fixed_answers =
      tx.keeps_rule("an answer is never changed or backdated", answers_stay(before, after, tx.now))
    proved require fixed_answers

    corrections = tx.keeps_rule(
      "a material answer's correction is material",
      are_fair_corrections(before, after),
    )
    proved require corrections

    revisions = tx.keeps_rule(
      "only a material answer replaces or withdraws a document",
      are_fair_revisions(before, after),
    )
    proved require revisions

    own_word = tx.keeps_rule(
      "a supplier acknowledges for itself, once",
      are_own_acknowledgments(before, after, tx),
    )
    proved require own_word

    in_time = tx.keeps_rule("a closed tender doesn't change", is_in_time(before, after, tx.now))
    proved require in_time

    // This follows from the rules above, and the two proofs about harm rest on it. The `if` lets
    // off state.tests, which breaks those rules on purpose. No mutation can skip the proof, since
    // package.stet forbids that.
    if not tx.skips_proof {
      proved require keeps_promises(before, after)
    }

    past_names =
      tx.keeps_rule("a supplier keeps its past names", suppliers_stay(before, after, tx.now))
    proved require past_names

    one_supplier = tx.keeps_rule("a contact works for one supplier", contacts_stay(before, after))
    proved require one_supplier

    // These two read the accounts, which a proof can't follow.
    tx.guard_rule(
      "a name is fixed once its owner has joined",
      names_stay(before, after, tx.members),
    )
    tx.guard_rule("nobody changes sides", nobody_changes_sides(before, after, tx.members))
  }
}

// The first admin sets their own name, before they have a role.
fn leaves_buyers_tables(before: State, after: State, user_id: Str) -> Bool {
  // A new table won't compile until it's listed here.
  State {
    names,
    suppliers,
    contacts,
    tenders,
    invitations,
    answers,
    questions: _,
    acknowledgments: _,
  } = after

  names.all_changes(before.names, (id, _, _) => id == user_id)
    and suppliers.all_changes(before.suppliers, (_, _, _) => false)
    and contacts.all_changes(before.contacts, (_, _, _) => false)
    and tenders.all_changes(before.tenders, (_, _, _) => false)
    and invitations.all_changes(before.invitations, (_, _, _) => false)
    and answers.all_changes(before.answers, (_, _, _) => false)
}

fn terms_stay(before: State, after: State) -> Bool {
  after.tenders.all_changes(before.tenders, (id, was, _) => was is none or before.is_draft(id))
    and after.invitations.all_old_rows(before.invitations, _ => false)
}

fn are_real_invitations(before: State, after: State, now: Moment) -> Bool {
  after.invitations.all_changes(
    before.invitations,
    (key, _, at) => after.suppliers.has(key.1) and at == now,
  )
}

fn answers_stay(before: State, after: State, now: Moment) -> Bool {
  after.answers.all_old_rows(before.answers, _ => false)
    and after.answers.all_new_values(before.answers, answer => answer.published_at, at => at == now)
}

fn questions_stay(before: State, after: State, tx: Tx) -> Bool {
  after.questions.all_changes(before.questions, (key, was, saved) => {
    saved is some(question) and is_fair_step(before, after, tx, key.0, was, question)
  })
}

// Only a question's status ever changes, and each change is up to its supplier or to a buyer.
fn is_fair_step(
  before: State,
  after: State,
  tx: Tx,
  tender_id: Str,
  was: Private<Question>?,
  saved: Private<Question>,
) -> Bool {
  question = look_inside(saved)
  is_own = before.contacts.get(tx.user_id) == saved.owner
  stored = was else {
    is_invited = before.invitations.has((tender_id, saved.owner))
    is_fresh = question.asked_at == tx.now and question.status is :waiting
    return is_own and is_invited and question.asker_id == tx.user_id and is_fresh
  }

  earlier = look_inside(stored)
  if stored.owner != saved.owner or question != (Question { ..earlier, status: question.status }) {
    return false
  }

  match (earlier.status, question.status) {
    (:waiting, :withdrawn) => is_own
    (:waiting, :set_aside) | (:set_aside, :waiting) => tx.role >= Role.buyer.rank()

    // Pointing one supplier to an earlier answer would tell them something that the rest don't
    // know.
    (:waiting, :answered(number)) =>
      after.answers.has((tender_id, number)) and not before.answers.has((tender_id, number))
    else => false
  }
}

// Whether a question has gone from one status to another, with no other change.
pub spec fn has_moved(
  was: Private<Question>?,
  saved: Private<Question>?,
  first: QuestionStatus,
  second: QuestionStatus,
) -> Bool {
  opaque

  (some(earlier), some(later)) = (was, saved) else return false
  (a, b) = (look_inside(earlier), look_inside(later))
  earlier.owner == later.owner
    and a.text == b.text
    and a.asker_id == b.asker_id
    and a.asked_at == b.asked_at
    and a.status == first
    and b.status == second
}

fn look_inside<T: Copy>(stored: Private<T>) -> T {
  stored.read(private_rows.read_as(stored.owner)) else never
}

// Otherwise a buyer could change a material answer without leaving five weekdays.
fn are_fair_corrections(before: State, after: State) -> Bool {
  after.answers.all_changes(before.answers, (key, _, saved) => {
    answer = saved else return true
    number = answer.corrects else return true
    before.answers.get((key.0, number)) is some(earlier)
      and (answer.is_material or not earlier.is_material)
  })
}

// The documents are in the terms and the answers, so the rules that fix those cover the rest.
fn are_fair_revisions(before: State, after: State) -> Bool {
  after.answers.all_changes(before.answers, (_, _, saved) => {
    answer = saved else return true
    answer.is_material or answer.changes.all(change => change is :added(_))
  })
}

fn are_own_acknowledgments(before: State, after: State, tx: Tx) -> Bool {
  after.acknowledgments.all_changes(before.acknowledgments, (key, was, saved) => {
    (tender_id, supplier_id, number) = key
    was is none
      and saved == (Acknowledgment { user_id: tx.user_id, at: tx.now })
      and before.contacts.get(tx.user_id) == supplier_id
      and before.invitations.has((tender_id, supplier_id))
      and before.answers.get((tender_id, number))?.is_material == true
  })
}

fn is_in_time(before: State, after: State, now: Moment) -> Bool {
  after.invitations.all_changes(
    before.invitations,
    (key, _, _) => not before.has_closed(key.0, now),
  )
    and after.questions.all_changes(
      before.questions,
      (key, _, _) => not before.has_closed(key.0, now),
    )
    and after.answers.all_changes(before.answers, (key, _, _) => not before.has_closed(key.0, now))
    and after.acknowledgments.all_changes(
      before.acknowledgments,
      (key, _, _) => not before.has_closed(key.0, now),
    )
}

spec fn keeps_promises(before: State, after: State) -> Bool {
  keeps_terms = every key: (Text, Text) {
    if before.invitations.row(key) is not none and before.tenders.row(key.0) is some(tender) {
      after.tenders.row(key.0) == tender
    }
  }

  revises_fairly = every key: (Text, Int) {
    if before.answers.row(key) is none and after.answers.row(key) is some(answer) {
      answer.is_material or every change in answer.changes { change is :added(_) }
    }
  }

  keeps_terms and revises_fairly and every key: (Text, Int) {
    if before.answers.row(key) is some(answer) { after.answers.row(key) == answer }
  }
}

// The harm that those rules prevent: no change takes time away from a supplier that's invited.
pub proof fn never_closes_sooner(
  before: State,
  after: State,
  id: Text,
  supplier_id: Text,
  day: Date,
) {
  require keeps_promises(before, after)
  require before.tenders.row(id) is not none, before.invitations.row((id, supplier_id)) is not none
  claim if after.is_too_late(id, day) { before.is_too_late(id, day) }
}

// And a supplier never loses a version, or is left pricing an old one with nothing to acknowledge.
pub proof fn never_revises_unannounced(
  before: State,
  after: State,
  id: Text,
  supplier_id: Text,
  version: Document,
) {
  require keeps_promises(before, after)
  require before.tenders.row(id) is not none, before.invitations.row((id, supplier_id)) is not none
  claim if before.has_version(id, version) { after.has_version(id, version) }
  claim if before.is_current(id, version) and not after.is_current(id, version) {
    any number: Int {
      before.answers.row((id, number)) is none and after.is_material(id, number)
    }
  }
}

// A closed tender's record names its bidders, so removing or renaming one mustn't reach it.
fn suppliers_stay(before: State, after: State, now: Moment) -> Bool {
  after.suppliers.all_changes(before.suppliers, (_, was, saved) => {
    earlier = was else return true
    saved is some(later)
      and keeps_past_names(look_inside(earlier), look_inside(later), swiss_time.date(now))
  })
}

pub fn keeps_past_names(earlier: Supplier, later: Supplier, today: Date) -> Bool {
  claim if result {
    every day: Date { day >= today or later.name_on(day) == earlier.name_on(day) }
  }

  if later.name == earlier.name { return later.former_names == earlier.former_names }
  count = earlier.former_names.size
  later.former_names.size == count + 1
    and later.former_names[..count] == earlier.former_names
    and later.former_names[count] == (FormerName { name: earlier.name, replaced_on: today })
}

// The record also names whoever asked or acknowledged, which nobody does before they've joined.
fn names_stay(before: State, after: State, accounts: members.Members) -> Bool {
  after.names.all_changes(before.names, (id, was, saved) => {
    was is none or match accounts.get(id) {
      some(account) => account.invited
      none => saved is none
    }
  })
}

// A contact who moved to another supplier or became a buyer would take what they know with them.
fn contacts_stay(before: State, after: State) -> Bool {
  after.contacts.all_changes(before.contacts, (_, was, saved) => was is none or saved is none)
}

fn nobody_changes_sides(before: State, after: State, accounts: members.Members) -> Bool {
  match_accounts = after.contacts.all_changes(before.contacts, (id, old_supplier, new_supplier) => {
    match accounts.get(id) {
      some(account) => old_supplier is none and account.role < Role.buyer.rank()
      none => new_supplier is none
    }
  })

  match_accounts
    and accounts.new_roles().all(it => it.role < Role.buyer.rank() or not after.contacts.has(it.id))
}
