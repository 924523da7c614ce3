// The changes that an answer makes to its tender's documents.
import calls
import server/backend { Tx }
import server/backend_uploads { SavedFile }
import ../share/file_rules
import ./documents
import ./state { Document, DocumentChange }
import ./versions { Entry }

// A file is reviewed by these, and its bytes are only sent once the buyer has confirmed.
pub data NewFile { name: Text, size: Int }

// `id` is that of a version, so a change can't land on a later one than the buyer saw.
pub type NewChange = add(NewFile) | replace(id: Text, file: NewFile) | withdraw(id: Text)

pub fn new_files(changes: [NewChange]) -> List<NewFile> {
  changes.filter_map(change => match change {
    :add(file) | :replace(_, file) => some(copy file)
    :withdraw(_) => none
  })
}

// Refuses changes that can't all be made.
pub fn check(history: [Entry], changes: [NewChange], is_material: Bool) {
  claim if succeeds {
    is_material or every change in changes { change is :add(_) }
  }

  if changes.size > file_rules.most_changes {
    fail calls.invalid(
      "An answer can make up to {file_rules.most_changes} changes to the documents."
    )
  }

  var ended = Set<Text>()
  for done, change in changes {
    invariant is_material or every i in 0..done { changes[i] is :add(_) }

    :replace(id, _) | :withdraw(id) = change else continue
    name = current_version(history, id).name
    if not ended.add(id) {
      fail file_rules.refusal(name, "is changed twice in this answer.")
    }

    if not is_material {
      fail calls.invalid(
        "Bids may rest on “{name}”, so an answer that replaces or withdraws it is material.",
        field: "weight",
      )
    }
  }

  var names = versions.current(history).filter(it => not ended.has(it.id)).map(it => it.name)
  for file in new_files(changes) {
    file_rules.check(file.name, file.size)
    documents.check_name_is_free(file.name, names)
    names.push(file.name)
  }
}

fn current_version(history: [Entry], id: Str) -> Document {
  entry = history.first_where(it => it.document.id == id)
    else fail calls.not_found("There's no such document.")
  ending = entry.ending else return entry.document
  fail file_rules.refusal(
    entry.document.name,
    "has already been {ending.words()}. Read that answer first.",
  )
}

// What's saved in the answer. `files` has the bytes of each new file, in order.
pub fn to_save(
  history: [Entry],
  changes: [NewChange],
  files: [SavedFile],
  edit tx: Tx,
) -> List<DocumentChange> {
  claim if succeeds {
    result.size == changes.size
      and every i in 0..changes.size { carries_out(result[i], changes[i]) }
  }

  claim if succeeds {
    every change in result { ends_only_current(change, history) }
  }

  if files.map(it => Int(it.file.blob.size)) != new_files(changes).map(it => it.size) {
    fail calls.invalid("The files that came aren't those that were listed. Choose them again.")
  }

  var saved = List<DocumentChange>(), used = 0
  for done, change in changes {
    invariant saved.size == done and every i in 0..done { carries_out(saved[i], changes[i]) }
    invariant every it in saved { ends_only_current(it, history) }

    saved.push(match change {
      :add(file) => :added(documents.new_version(file.name, 1, files[used], edit tx))
      :replace(id, file) => {
        earlier = current_version(history, id)
        :replaced(
          earlier,
          documents.new_version(file.name, earlier.version + 1, files[used], edit tx),
        )
      }
      :withdraw(id) => :withdrawn(current_version(history, id))
    })

    if change is not :withdraw(_) { used += 1 }
  }

  saved
}

pub spec fn carries_out(saved: DocumentChange, asked: NewChange) -> Bool {
  match (saved, asked) {
    (:added(new), :add(file)) => new.name == file.name and new.version == 1
    (:replaced(earlier, new), :replace(id, file)) =>
      earlier.id == id and new.name == file.name and new.version == earlier.version + 1
    (:withdrawn(earlier), :withdraw(id)) => earlier.id == id
    else => false
  }
}

spec fn ends_only_current(change: DocumentChange, history: [Entry]) -> Bool {
  :replaced(earlier, _) | :withdrawn(earlier) = change else return true
  any entry in history { entry.document == earlier and entry.ending is none }
}

// ## What the page is told

pub data Label { id: Text, name: Text, version: Int }
pub type Change = added(Label) | replaced(earlier: Label, later: Label) | withdrawn(Label)

fn Label.new(document: Document) -> Label {
  Label { id: document.id, name: document.name, version: document.version }
}

pub fn shown(change: DocumentChange) -> Change {
  match change {
    :added(document) => :added(Label(document))
    :replaced(earlier, later) => :replaced(Label(earlier), Label(later))
    :withdrawn(document) => :withdrawn(Label(document))
  }
}
