// These tests break each rule on purpose. The mutations never do, so nothing else would notice if a
// rule were weakened or removed.
import error
import system { FakeDisk }
import server/attachments { fake_file }

with Fs, Disk, FileInfo, FileControl = FakeDisk.new()

// Ama is Asante's contact, and Luis is Río's. Both are invited to a tender that closes on 5 March.
fn sample() -> State {
  var db = State {}
  for (supplier, contact) in [("asante", "ama"), ("rio", "luis")] {
    add_supplier(edit db, supplier)
    db.contacts.put(contact, supplier)
    db.invitations.put(("beans", supplier), noon(1))
  }

  add_supplier(edit db, "sambirano")
  db.names.put("ama", "Ama")
  db.tenders.put("beans", closing_on(5))
  db.tenders.put("draft", closing_on(5))
  db.questions.put(("beans", "q"), amas_question(:waiting))
  publish(edit db, 1, noon(1) - 168h, is_material: true)  // too early to move the date
  db.acknowledgments.put(("beans", "rio", 1), Acknowledgment { user_id: "luis", at: noon(1) })
  db
}

fn march(day: Int) -> Date { Date.of(2027, 3, day) else never }

fn noon(day: Int) -> Moment { march(day).start_of_day() + 11h }

fn closing_on(day: Int) -> Tender {
  Tender { title: "Beans", description: "", original_closing: march(day) }
}

fn document(name: Str, version: Int = 1) -> Document {
  Document { id: "{name} {version}", name, version, file: fake_file(name), added_at: noon(1) }
}

fn amas_question(status: QuestionStatus, text: QuestionText = "Why?") -> Private<Question> {
  Private("asante", Question { text, asker_id: "ama", asked_at: noon(1), status })
}

fn ask(edit db: State, day: Int = 2, tender_id: Str = "beans") {
  question = Question { text: "When?", asker_id: "ama", asked_at: noon(day), status: :waiting }
  db.questions.put((tender_id, "new"), Private("asante", question))
}

fn set_status(edit db: State, status: QuestionStatus) {
  db.questions.put(("beans", "q"), amas_question(status))
}

fn publish(edit db: State, number: Int, published_at: Moment, is_material: Bool = false) {
  db.answers.put(("beans", number), Answer {
    question: "How?",
    text: "So.",
    is_material,
    published_at,
  })
}

fn acknowledge(edit db: State, supplier_id: Str, day: Int = 2, number: Int = 1) {
  db.acknowledgments.put(("beans", supplier_id, number), Acknowledgment {
    user_id: "ama",
    at: noon(day),
  })
}

fn add_supplier(edit db: State, id: Str) {
  db.suppliers.put(id, Private(id, Supplier { name: "A company", country: "" }))
}

// Returns the rule that refuses this edit of the sample on that day in March, or else "allowed".
fn verdict(user_id: Str, day: Int = 2, make_edit: fn(edit State)) -> Text {
  role = if user_id == "buyer" { Role.buyer } else { Role.supplier }
  before = sample()
  var after = copy before, tx = saved_state.fake_tx(user_id, noon(day), role.rank())
  make_edit(edit after)
  saved_state.run_rules(before, after, edit tx)
  if tx.broken_rule is some(rule) { "{rule.text()}" } else { "allowed" }
}

test "only a buyer does a buyer's work" {
  rule = "only a buyer does a buyer's work"
  expect verdict("buyer", db => db.tenders.put("butter", closing_on(9))) == "allowed"
  expect verdict("ama", db => db.tenders.put("butter", closing_on(9))) == rule
  expect verdict("ama", db => add_supplier(edit db, "new")) == rule
  expect verdict("ama", db => db.contacts.put("friend", "rio")) == rule
  expect verdict("ama", db => db.names.put("luis", "Luis")) == rule
  expect verdict("ama", db => publish(edit db, 2, noon(2))) == rule
  expect verdict("ama", db => db.invitations.put(("draft", "asante"), noon(2))) == rule
}

test "nobody changes sides" {
  expect verdict("buyer", db => db.contacts.put("ama", "rio")) == "a contact works for one supplier"
  expect verdict("buyer", db => db.contacts.put("no account", "rio")) == "nobody changes sides"
}

test "an invitation is final, and fixes the terms" {
  rule = "an invitation is final, and fixes the terms"
  expect verdict("buyer", db => db.tenders.put("draft", closing_on(4))) == "allowed"
  expect verdict("buyer", db => db.tenders.put("beans", closing_on(4))) == rule
  expect verdict("buyer", db => db.tenders.remove("beans")) == rule
  expect verdict("buyer", db => db.invitations.remove(("beans", "rio"))) == rule

  with_annex = Tender { ..closing_on(5), documents: [document("Annex.pdf")] }
  expect verdict("buyer", db => db.tenders.put("draft", with_annex)) == "allowed"
  expect verdict("buyer", db => db.tenders.put("beans", with_annex)) == rule
}

test "an invitation is to a listed supplier, and isn't backdated" {
  (supplier_id, day) = each(("unlisted", 2), ("sambirano", 1))
  expect verdict("buyer", db => db.invitations.put(("beans", supplier_id), noon(day)))
    == "an invitation is to a listed supplier, and isn't backdated"
}

test "a closed tender doesn't change" {
  (day, expected) = each((5, "allowed"), (6, "a closed tender doesn't change"))
  expect verdict("buyer", day, db => db.invitations.put(("beans", "sambirano"), noon(day)))
    == expected
  expect verdict("ama", day, db => ask(edit db, day)) == expected
  expect verdict("ama", day, db => acknowledge(edit db, "asante", day)) == expected
  expect verdict("buyer", day, db => publish(edit db, 2, noon(day), is_material: true)) == expected
}

test "a supplier keeps its past names" {
  rule = "a supplier keeps its past names"
  expect verdict("buyer", db => db.suppliers.remove("rio")) == rule
  expect verdict("buyer", db => rename_rio(edit db, [])) == rule

  (name, day, expected) = each(("A company", 2, "allowed"), ("A company", 1, rule), ("B", 2, rule))
  former = FormerName { name, replaced_on: march(day) }
  expect verdict("buyer", db => rename_rio(edit db, [former])) == expected
}

fn rename_rio(edit db: State, former_names: List<FormerName>) {
  db.suppliers.put("rio", Private("rio", Supplier { name: "Río", country: "", former_names }))
}

test "a name is fixed once its owner has joined" {
  expect verdict("buyer", db => db.names.put("kofi", "Kofi")) == "allowed"
  expect verdict(each("ama", "buyer"), db => db.names.put("ama", "Abena"))
    == "a name is fixed once its owner has joined"
}

test "a question stays as its supplier asked it" {
  rule = "a question stays as its supplier asked it"
  expect verdict("ama", db => ask(edit db, day: 1)) == rule
  expect verdict("ama", db => ask(edit db, tender_id: "draft")) == rule
  expect verdict(each("luis", "buyer"), db => ask(edit db)) == rule
  expect verdict("ama", db => set_status(edit db, :withdrawn)) == "allowed"
  expect verdict(each("luis", "buyer"), db => set_status(edit db, :withdrawn)) == rule
  expect verdict("buyer", db => set_status(edit db, :set_aside)) == "allowed"
  expect verdict("ama", db => set_status(edit db, :set_aside)) == rule
  expect verdict("buyer", db => db.questions.remove(("beans", "q"))) == rule

  with_reply = amas_question(:set_aside, "Why? Because we need more.")
  expect verdict("buyer", db => db.questions.put(("beans", "q"), with_reply)) == rule
}

test "a question is only answered by an answer that's published with it" {
  expect verdict("buyer", db => {
    publish(edit db, 2, noon(2))
    set_status(edit db, :answered(2))
  }) == "allowed"

  number = each(1, 2)
  expect verdict("buyer", db => set_status(edit db, :answered(number)))
    == "a question stays as its supplier asked it"
}

test "an answer is never changed or backdated" {
  rule = "an answer is never changed or backdated"
  expect verdict("buyer", db => publish(edit db, 1, noon(2))) == rule
  expect verdict("buyer", db => publish(edit db, 2, noon(1))) == rule
  expect verdict("buyer", db => db.answers.remove(("beans", 1))) == rule
  expect verdict("buyer", db => {
    _ = db.answers.update(("beans", 1), it => it.changes.push(:added(document("Map.pdf"))))
  }) == rule
}

test "a supplier acknowledges for itself, once" {
  rule = "a supplier acknowledges for itself, once"
  expect verdict("ama", db => acknowledge(edit db, "asante")) == "allowed"
  expect verdict(each("luis", "buyer"), db => acknowledge(edit db, "asante")) == rule
  expect verdict("ama", db => acknowledge(edit db, "asante", day: 1)) == rule
  expect verdict("ama", db => acknowledge(edit db, "asante", number: 2)) == rule
  expect verdict("luis", db => db.acknowledgments.remove(("beans", "rio", 1))) == rule

  by_a_rival = Acknowledgment { user_id: "luis", at: noon(2) }
  expect verdict("luis", db => db.acknowledgments.put(("beans", "asante", 1), by_a_rival)) == rule
}

test "a material answer's correction is material" {
  (is_material, expected) =
    each((true, "allowed"), (false, "a material answer's correction is material"))
  correction = Answer {
    question: "How?",
    text: "Not so.",
    is_material,
    published_at: noon(2),
    corrects: 1,
  }

  expect verdict("buyer", db => db.answers.put(("beans", 2), correction)) == expected
}

test "only a material answer replaces or withdraws a document" {
  (first, second) = (document("Prices.xlsx"), document("Prices.xlsx", 2))
  rule = "only a material answer replaces or withdraws a document"
  (change, if_minor): (DocumentChange, Str) =
    each((:added(first), "allowed"), (:replaced(first, second), rule), (:withdrawn(first), rule))
  for (is_material, expected) in [(true, "allowed"), (false, if_minor)] {
    changes: List<DocumentChange> = [:added(document("Map.pdf")), change]
    answer = Answer { question: "How?", text: "So.", is_material, published_at: noon(2), changes }
    expect verdict("buyer", db => db.answers.put(("beans", 2), answer)) == expected
  }
}

// Like `verdict`, for a buyer's edit once Kofi has joined. The edit is given his id.
fn verdict_on_kofi(
  is_contact: Bool,
  make_edit: fn(edit State, edit Tx, Str) fails error.Error,
) -> Text {
  var before = sample(), tx = saved_state.fake_tx("buyer", noon(2), Role.admin.rank())
  id = copy members.add_account(edit tx, "kofi", password_hash(), database).id
  before.names.put(id, "Kofi")
  if is_contact { before.contacts.put(id, "asante") }
  var after = copy before
  make_edit(edit after, edit tx, id)
  saved_state.run_rules(before, after, edit tx)
  if tx.broken_rule is some(rule) { "{rule.text()}" } else { "allowed" }
}

// Hashing needs an open store. An account that has no password only counts as invited.
fn password_hash() -> members.PasswordHash {
  with saved_state.Store = database.open(store_options) {
    return members.hash_password("a-password", database)
  }
}

fn make_buyer(edit tx: Tx, id: Str) {
  members.set_role(edit tx, id, Role.buyer.rank(), members.allowed_by_app(), database)
}

test "an account is never both a contact and a buyer, or cut loose to become one" {
  rule = "nobody changes sides"
  expect verdict_on_kofi(false, (_, tx, id) => make_buyer(edit tx, id)) == "allowed"
  expect verdict_on_kofi(false, (db, _, id) => db.contacts.put(id, "rio")) == "allowed"
  expect verdict_on_kofi(true, (_, tx, id) => make_buyer(edit tx, id)) == rule
  expect verdict_on_kofi(true, (db, _, id) => db.contacts.remove(id)) == rule
}

test "the name of someone who has joined is neither changed nor removed" {
  rule = "a name is fixed once its owner has joined"
  expect verdict_on_kofi(true, (db, _, id) => db.names.put(id, "Yaw")) == rule
  expect verdict_on_kofi(true, (db, _, id) => db.names.remove(id)) == rule
}
