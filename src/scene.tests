// What most scenes start from. It's Monday 1 March 2027, just after 10:00 in Switzerland.
import calls { Edit, ExportCall, Seen, Upload, Uploads }
import time { Date }
import server/scenarios { TestClient }
import ../share/file_rules
import ./answers { NewAnswer, Weight }
import ./bidders
import ./cast { Firm, new_firm, signed_in }
import ./documents
import ./revisions { NewChange, NewFile, new_files }
import ./suppliers { Company }
import ./tenders { Terms }
import ./warnings { Match }

pub data Scene { id: Text, buyer: TestClient, asante: Firm, rio: Firm }

pub const no_files: Uploads<5, 10_000_000> = Uploads { files: [] }

pub fn march(day: Int) -> Date { Date.of(2027, 3, day) else never }

// A tender that closes on Wednesday 10 March, with two suppliers invited.
pub fn open_tender(document_names: [Text] = []) -> Scene {
  buyer = signed_in("admin")
  asante = new_firm(buyer, "Asante Cocoa Ltd", "Ama Owusu")
  rio = new_firm(buyer, "Río Verde S.A.", "Luis Paredes")
  id = new_draft(buyer, "Cocoa beans", march(10))
  for name in document_names { add_to_draft(buyer, id, name) }
  invite(buyer, id, [asante.id, rio.id])
  Scene { id, buyer, asante, rio }
}

pub fn new_draft(buyer: TestClient, title: Str, original_closing: Date) -> Text {
  buyer.send(Server.tenders.create(Terms { title, description: "", original_closing }))
}

pub fn invite(buyer: TestClient, id: Str, supplier_ids: List<Text>) {
  terms = buyer.send(Server.tenders.overview(id)).terms
  version_ids = buyer.send(Server.documents.list(id)).map(version => version.id)
  buyer.send(Server.bidders.invite(id, Seen.of(terms), [], version_ids, supplier_ids))
}

pub fn new_answer(weight: Weight, text: Str = "In jute bags.") -> NewAnswer {
  NewAnswer { question: "What are the terms?", text, weight }
}

// The call that publishes an answer, with no warning accepted and that closing date confirmed.
pub fn publishing(id: Str, answer: NewAnswer, closing: Date = march(10)) -> ExportCall<Int> {
  Server.answers.publish(id, [], closing, [], no_files, answer)
}

// Returns the answer's number.
pub fn Scene.publish(self, weight: Weight, text: Str = "In jute bags.") -> Int {
  // The review is of other words, so that any refusal of these comes from publishing.
  closing = @buyer.send(Server.answers.review(@id, [], new_answer(weight))).new_closing
  @buyer.send(publishing(@id, new_answer(weight, text), closing))
}

pub fn Scene.closing(self) -> Date { @rio.contact.send(Server.tenders.overview(@id)).closing }

// Returns the new bidder's id.
pub fn add_bidder(s: Scene, name: Str) -> Text {
  id = s.buyer.send(Server.suppliers.add(Company { name, country: "" }))
  invite(s.buyer, s.id, [id])
  id
}

pub fn rename(s: Scene, id: Str, was: Str, name: Str) {
  change = Edit.of(Company { name: was, country: "" }, Company { name, country: "" })
  _ = s.buyer.send(Server.suppliers.update(id, change))
}

// ## Documents

// The server goes by neither this name nor this type.
pub fn upload_of(bytes: [u8]) -> Upload<file_rules.most_bytes> {
  Upload { client_file_name: "upload.html", client_content_type: "text/html", bytes }
}

// Unless it's given others, a file's bytes are "Inside" and its name.
pub fn add_to_draft(buyer: TestClient, tender_id: Str, name: Str, bytes: List<u8>? = none) {
  buyer.send(Server.documents.add(tender_id, name, upload_of(bytes else concat(["Inside ", name]))))
}

pub fn names(reader: TestClient, tender_id: Str) -> List<Text> {
  reader.send(Server.documents.list(tender_id)).map(it => it.name)
}

pub fn id_of(reader: TestClient, tender_id: Str, name: Str) -> Text {
  listed = reader.send(Server.documents.list(tender_id))
  listed.first_where(it => it.name == name)?.id else panic("it isn't listed")
}

pub fn link_to(reader: TestClient, tender_id: Str, name: Str) -> Text {
  "/files/{tender_id}/{id_of(reader, tender_id, name)}"
}

// What the ticket's cases start from.
pub fn cocoa_beans() -> Scene { open_tender(["Specification.pdf", "Prices.xlsx"]) }

pub fn file(name: Str, size: Int = 40) -> NewFile { NewFile { name, size } }

// Its name, over and over.
pub fn bytes_of(new: NewFile) -> List<u8> {
  List.filled_by(new.size, i => new.name[i % new.name.size])
}

pub fn uploads_of(contents: [List<u8>]) -> Uploads<5, 10_000_000> {
  Uploads { files: contents.map(bytes => upload_of(bytes)) }
}

// The call that publishes an answer with these changes.
pub fn changing(
  id: Str,
  answer: NewAnswer,
  changes: List<NewChange>,
  closing: Date = march(10),
  accepted: List<Match> = [],
) -> ExportCall<Int> {
  uploads = uploads_of(new_files(changes).map(bytes_of))
  Server.answers.publish(id, accepted, closing, changes, uploads, answer)
}

// Returns the answer's number. Any refusal comes from publishing, and not from a review.
pub fn change(s: Scene, weight: Weight, changes: List<NewChange>) -> Int {
  closing = s.buyer.send(Server.answers.review(s.id, [], new_answer(weight))).new_closing
  s.buyer.send(changing(s.id, new_answer(weight), changes, closing))
}

pub fn replacing(s: Scene, name: Str, new_name: Str) -> NewChange {
  :replace(id_of(s.buyer, s.id, name), file(new_name))
}

pub fn withdrawing(s: Scene, name: Str) -> NewChange { :withdraw(id_of(s.buyer, s.id, name)) }
