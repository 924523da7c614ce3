// A tender for a scene to start from, and what its buyer does to it. It's Monday 1 March 2027, just
// after 10:00 in Switzerland.
import calls { ExportCall, Seen, Upload, Uploads }
import time { Date }
import server/scenarios { TestClient }
import ../share/file_rules
import ./answers { NewAnswer, Weight }
import ./bidders
import ./cast { Firm, add_supplier, new_firm, signed_in }
import ./documents
import ./revisions { NewChange, NewFile, new_files }
import ./tenders { Terms }
import ./wording_check { Match }

pub data Scene { id: Text, buyer: TestClient, asante: Firm, rio: Firm }

pub fn march(day: Int) -> Date { Date.of(2027, 3, day) else never }

// "Cocoa beans" closes on Wednesday 10 March, and both suppliers are invited.
pub fn open_tender(document_names: [Text] = []) -> Scene {
  buyer = signed_in("admin")
  asante = new_firm(buyer, "Asante Cocoa Ltd", "Ama Owusu")
  rio = new_firm(buyer, "Río Verde S.A.", "Luis Paredes")
  id = new_draft(buyer, "Cocoa beans", march(10))
  for name in document_names { add_to_draft(buyer, id, name) }
  Scene { id, buyer, asante, rio }.opened()
}

pub fn tender_with_documents() -> Scene { open_tender(["Specification.pdf", "Prices.xlsx"]) }

// The same people, with a second tender, which is still a draft.
pub fn Scene.with_draft(
  self,
  title: Str = "Butter",
  closing: Date = march(10),
  description: Str = "",
) -> Scene {
  Scene { ..self, id: new_draft(@buyer, title, closing, description) }
}

// Invites both suppliers.
pub fn Scene.opened(self) -> Scene {
  invite(@buyer, @id, [@asante.id, @rio.id])
  self
}

pub fn new_draft(buyer: TestClient, title: Str, closing: Date, description: Str = "") -> Text {
  buyer.send(Server.tenders.create(Terms { title, description, original_closing: closing }))
}

pub fn Scene.closing(self) -> Date { @rio.contact.send(Server.tenders.overview(@id)).closing }

// ## Bidders

pub fn invite(buyer: TestClient, id: Str, supplier_ids: List<Text>) {
  terms = buyer.send(Server.tenders.overview(id)).terms
  version_ids = buyer.send(Server.documents.list(id)).map(version => version.id)
  buyer.send(Server.bidders.invite(id, Seen.of(terms), [], version_ids, supplier_ids))
}

// Returns the new bidder's id. It has no contacts.
pub fn add_bidder(s: Scene, name: Str) -> Text {
  id = add_supplier(s.buyer, name)
  invite(s.buyer, s.id, [id])
  id
}

// ## Answers

pub fn new_answer(weight: Weight, text: Str = "In jute bags.") -> NewAnswer {
  NewAnswer { question: "What are the terms?", text, weight }
}

// The call that publishes an answer, with that closing date confirmed and those matches accepted.
// Unless it's given others, each new file has its `bytes_of`.
pub fn publishing(
  id: Str,
  answer: NewAnswer,
  closing: Date = march(10),
  changes: List<NewChange> = [],
  accepted: List<Match> = [],
  contents: List<List<u8>>? = none,
) -> ExportCall<Int> {
  files = (contents else new_files(changes).map(bytes_of)).map(bytes => upload_of(bytes))
  Server.answers.publish(id, accepted, closing, changes, Uploads { files }, answer)
}

// Returns the answer's number.
pub fn Scene.publish(
  self,
  weight: Weight,
  text: Str = "In jute bags.",
  changes: List<NewChange> = [],
) -> Int {
  // The review is of a harmless answer, so that any refusal of this one comes from publishing.
  closing = @buyer.send(Server.answers.review(@id, [], new_answer(weight))).new_closing
  @buyer.send(publishing(@id, new_answer(weight, text), closing, changes))
}

// What a minor answer with this text is warned of.
pub fn matches_in(s: Scene, text: Str) -> List<Match> {
  s.buyer.send(Server.answers.review(s.id, [], new_answer(:minor, text))).matches
}

pub type Verdict = passed | warned | names_a_bidder | own_words(field: Text)

// What the wording check makes of a minor answer. This publishes nothing, but if the review stops
// the answer, it checks that skipping the review doesn't get it through.
pub fn verdict(
  s: Scene,
  text: Str,
  question: Str = "What are the terms?",
  changes: List<NewChange> = [],
) -> Verdict {
  answer = NewAnswer { question, text, weight: :minor }
  publish = publishing(s.id, answer, changes: changes)
  review = s.buyer.send(Server.answers.review(s.id, changes, answer)) catch refusal {
    expect s.buyer.send(publish) fails e and e.message == refusal.message
    if refusal.message.contains("who is bidding") { return :names_a_bidder }
    expect refusal.message.contains("own words")
    return :own_words(refusal.field else never)
  }

  if review.matches.is_empty() { return :passed }
  expect s.buyer.send(publish) fails e and e.code == "ask_again"
  :warned
}

// ## Documents

// Unless it's given others, a file's bytes are "Inside" and its name.
pub fn add_to_draft(buyer: TestClient, tender_id: Str, name: Str, bytes: List<u8>? = none) {
  buyer.send(Server.documents.add(tender_id, name, upload_of(bytes else concat(["Inside ", name]))))
}

pub fn names(reader: TestClient, tender_id: Str) -> List<Text> {
  reader.send(Server.documents.list(tender_id)).map(it => it.name)
}

pub fn id_of(reader: TestClient, tender_id: Str, name: Str) -> Text {
  listed = reader.send(Server.documents.list(tender_id))
  listed.first_where(it => it.name == name)?.id else panic("it isn't listed")
}

pub fn link_to(reader: TestClient, tender_id: Str, name: Str) -> Text {
  "/files/{tender_id}/{id_of(reader, tender_id, name)}"
}

pub fn file(name: Str, size: Int = 40) -> NewFile { NewFile { name, size } }

// Its name, over and over.
pub fn bytes_of(new: NewFile) -> List<u8> {
  List.filled_by(new.size, i => new.name[i % new.name.size])
}

// The server goes by neither this name nor this type.
pub fn upload_of(bytes: [u8]) -> Upload<file_rules.most_bytes> {
  Upload { client_file_name: "upload.html", client_content_type: "text/html", bytes }
}

pub fn replacing(s: Scene, name: Str, new_name: Str) -> NewChange {
  :replace(id_of(s.buyer, s.id, name), file(new_name))
}

pub fn withdrawing(s: Scene, name: Str) -> NewChange { :withdraw(id_of(s.buyer, s.id, name)) }
