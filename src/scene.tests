// What most scenes start from. It's Monday 1 March 2027, just after 10:00 in Switzerland.
import calls { ExportCall, Seen, Uploads }
import time { Date }
import server/scenarios { TestClient }
import ./account { signed_in }
import ./answers { NewAnswer, Weight }
import ./bidders
import ./documents { add_to_draft }
import ./suppliers { Firm, new_firm }
import ./tenders { Terms }

pub data Scene { id: Text, buyer: TestClient, asante: Firm, rio: Firm }

pub const no_files: Uploads<5, 10_000_000> = Uploads { files: [] }

pub fn march(day: Int) -> Date { Date.of(2027, 3, day) else never }

// A tender that closes on Wednesday 10 March, with two suppliers invited.
pub fn open_tender(document_names: [Text] = []) -> Scene {
  buyer = signed_in("admin")
  asante = new_firm(buyer, "Asante Cocoa Ltd", "Ama Owusu")
  rio = new_firm(buyer, "Río Verde S.A.", "Luis Paredes")
  id = new_draft(buyer, "Cocoa beans", march(10))
  for name in document_names { add_to_draft(buyer, id, name) }
  invite(buyer, id, [asante.id, rio.id])
  Scene { id, buyer, asante, rio }
}

pub fn new_draft(buyer: TestClient, title: Str, original_closing: Date) -> Text {
  buyer.send(Server.tenders.create(Terms { title, description: "", original_closing }))
}

pub fn invite(buyer: TestClient, id: Str, supplier_ids: List<Text>) {
  terms = buyer.send(Server.tenders.overview(id)).terms
  version_ids = buyer.send(Server.documents.list(id)).map(version => version.id)
  buyer.send(Server.bidders.invite(id, Seen.of(terms), [], version_ids, supplier_ids))
}

pub fn new_answer(weight: Weight, text: Str = "In jute bags.") -> NewAnswer {
  NewAnswer { question: "What are the terms?", text, weight }
}

// The call that publishes an answer, with no warning accepted and that closing date confirmed.
pub fn publishing(id: Str, answer: NewAnswer, closing: Date = march(10)) -> ExportCall<Int> {
  Server.answers.publish(id, [], closing, [], no_files, answer)
}

// Returns the answer's number.
pub fn Scene.publish(self, weight: Weight, text: Str = "In jute bags.") -> Int {
  // The review is of other words, so that any refusal of these comes from publishing.
  closing = @buyer.send(Server.answers.review(@id, [], new_answer(weight))).new_closing
  @buyer.send(publishing(@id, new_answer(weight, text), closing))
}

pub fn Scene.closing(self) -> Date { @rio.contact.send(Server.tenders.overview(@id)).closing }
