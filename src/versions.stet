// Which versions a tender's documents have had, and which are current. It's worked out from the
// terms and the answers alone, so it's the same for everyone who may read those.
import text_search
import ../share/endings { Ending }
import ./state { Answer, Document, NumberedAnswer, Tender }

// `brought_by` is an answer's number, or none for one of the draft's. A current one has no ending.
pub data Entry { document: Document, brought_by: Int?, ending: Ending? }

// The oldest comes first.
pub fn history(tender: Tender, answers: [NumberedAnswer]) -> List<Entry> {
  claim every document: Document {
    (any entry in result { entry.document == document })
      == (tender.documents.has(document) or any row in answers { row.answer.brings(document) })
  }

  claim every entry in result {
    (entry.ending is not none) == any row in answers { row.answer.ends(entry.document.id) }
  }

  ended = endings(answers)
  originals: List<(Document, Int?)> = tender.documents.map(document => (document, none))
  (originals + brought(answers)).map(((document, brought_by)) => Entry {
    document,
    brought_by,
    ending: ended.get(document.id),
  })
}

// Each version that an answer brought, with that answer's number.
fn brought(answers: [NumberedAnswer]) -> List<(Document, Int?)> {
  claim every pair in result {
    any row in answers { pair.1 == row.number and row.answer.brings(pair.0) }
  }

  claim every row in answers {
    every document: Document {
      if row.answer.brings(document) { result.has((document, row.number)) }
    }
  }

  answers.flat_map(row => brought_in(row.answer).map(document => (document, some(row.number))))
}

fn brought_in(answer: Answer) -> List<Document> {
  claim every document: Document { result.has(document) == answer.brings(document) }

  answer.changes.filter_map(change => change.brought())
}

// How each version that's no longer current ended, by its id.
pub fn endings(answers: [NumberedAnswer]) -> Map<Text, Ending> {
  claim every id: Text {
    result.has(id) == any row in answers { row.answer.ends(id) }
  }

  claim every id, ending in result {
    any row in answers { ends_as(row.number, row.answer, id, ending) }
  }

  var found = Map<Text, Ending>()
  for done, row in answers {
    invariant every id: Text {
      found.has(id) == any i in 0..done { answers[i].answer.ends(id) }
    }

    invariant every id, ending in found {
      any it in answers { ends_as(it.number, it.answer, id, ending) }
    }

    add_endings(edit found, row.number, row.answer)
  }

  found
}

fn add_endings(edit found: Map<Text, Ending>, number: Int, answer: Answer) {
  claim every id: Text { found.has(id) == ((old found).has(id) or answer.ends(id)) }
  claim every id, ending in found {
    (old found).get(id) == ending or ends_as(number, answer, id, ending)
  }

  for done, change in answer.changes {
    invariant every id: Text {
      found.has(id) == ((old found).has(id) or any i in 0..done { answer.changes[i].ends(id) })
    }

    invariant every id, ending in found {
      (old found).get(id) == ending or ends_as(number, answer, id, ending)
    }

    match change {
      :added(_) => {}
      :replaced(earlier, _) => found[earlier.id] = :replaced(number)
      :withdrawn(earlier) => found[earlier.id] = :withdrawn(number)
    }
  }
}

pub spec fn ends_as(number: Int, answer: Answer, id: Str, ending: Ending) -> Bool {
  any change in answer.changes {
    change.ends(id)
      and ending == if change is :withdrawn(_) { :withdrawn(number) } else { :replaced(number) }
  }
}

pub fn current(entries: [Entry]) -> List<Document> {
  entries.filter(entry => entry.ending is none).map(entry => entry.document)
}

// Versions that share a name stay in the order that they came in.
pub fn by_name(entries: [Entry]) -> List<Entry> {
  entries.sorted_by(entry => text_search.fold(entry.document.name))
}
