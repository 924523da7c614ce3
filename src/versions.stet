// Which versions a tender's documents have had, and which are current. It's worked out from the
// terms and the answers alone, so it's the same for everyone who may read those.
import text_search
import ./state { Answer, Document, Tender }

pub type Ending = replaced(answer: Int) | withdrawn(answer: Int)

// `brought_by` is an answer's number, or none for one of the draft's. A current one has no ending.
pub data Entry { document: Document, brought_by: Int?, ending: Ending? }

// The oldest comes first.
pub fn history(tender: Tender, answers: [((Text, Int), Answer)]) -> List<Entry> {
  var brought: List<(Document, Int?)> = tender.documents.map(document => (document, none))
  var endings = Map<Text, Ending>()
  for ((_, number), answer) in answers {
    for change in answer.changes {
      if change.brought() is some(document) { brought.push((document, number)) }
      match change {
        :added(_) => {}
        :replaced(earlier, _) => endings[earlier.id] = :replaced(number)
        :withdrawn(earlier) => endings[earlier.id] = :withdrawn(number)
      }
    }
  }

  brought.map(((document, brought_by)) => Entry {
    document,
    brought_by,
    ending: endings.get(document.id),
  })
}

pub fn current(entries: [Entry]) -> List<Document> {
  entries.filter(entry => entry.ending is none).map(entry => entry.document)
}

// Versions that share a name stay in the order that they came in.
pub fn by_name(entries: [Entry]) -> List<Entry> {
  entries.sorted_by(entry => text_search.fold(entry.document.name))
}
