// A tender's documents. Each version is saved in the terms or in the answer that brought it, so it
// has no recipient either, and the rules for those rows cover it.
import calls { Upload }
import fields
import unicode
import server/backend { After, Request, Staff, Tx, User }
import server/backend_uploads { SavedFile }
import server/http
import ../share/endings { Ending }
import ../share/file_rules
import ./access
import ./state { Document, State, Tender, database }
import ./tenders
import ./versions { Entry }

// What the page is told of an Entry.
pub data Version {
  key id: Text,
  name: Text,
  version: Int,
  size: Int,
  added_at: Moment,
  brought_by: Int?,
  ending: Ending?,
}

pub Version is fields.Fields

fn Version.new(entry: Entry) -> Version {
  Document { id, name, version, file, added_at } = entry.document
  Version {
    id,
    name,
    version,
    size: file.blob.size,
    added_at,
    brought_by: entry.brought_by,
    ending: entry.ending,
  }
}

// Every version, in the order of their names.
export query list(user: User, db: State, tender_id: Text) -> List<Version> {
  claim succeeds == access.takes_part(db, user, tender_id)
  claim if succeeds {
    every saved: Document {
      if db.has_version(tender_id, saved) {
        any shown in result { shows(shown, saved) }
      }
    }
  }

  claim if succeeds {
    every shown in result {
      (any saved: Document { db.has_version(tender_id, saved) and shows(shown, saved) })
        and (shown.ending is not none) == db.has_ended(tender_id, shown.id)
    }
  }

  versions.by_name(access.documents(db, user, tender_id)).map(entry => Version(entry))
}

spec fn shows(shown: Version, saved: Document) -> Bool {
  shown.id == saved.id
    and shown.name == saved.name
    and shown.version == saved.version
    and shown.size == saved.file.blob.size
    and shown.added_at == saved.added_at
}

// ## Downloading

pub fn send(
  caller: http.SignedIn<Text>,
  edit out: http.Stream,
  request: Request,
  tender_id: Str,
  id: Str,
) {
  folder = database.upload_folder()
  backend_uploads.send(request, caller, database.state(), folder, edit out, (db, user) => {
    download(db, user, tender_id, id)
  })
}

pub fn download(db: State, user: User, tender_id: Str, id: Str) -> SavedFile {
  claim succeeds == (access.document(db, user, tender_id, id) returns _)
  claim if succeeds {
    access.document(db, user, tender_id, id) returns version
      and result.file == version.file
      and result.name == version.name
  }

  document = access.document(db, user, tender_id, id)

  // With its own type, a picture would be shown and not saved.
  SavedFile { file: document.file, name: document.name, media_type: "application/octet-stream" }
}

// ## A draft's documents

const most_in_draft = 10

data Addition { tender_id: Text, name: Text, upload: Upload<file_rules.most_bytes> }

Addition is backend_uploads.Change {
  fn save(self, buyer: Staff, edit db: State, edit tx: Tx, saved: SavedFile) {
    var tender = tenders.draft(db, buyer, @tender_id)
    file_rules.check(@name, saved.file.blob.size)
    if tender.documents.size >= most_in_draft {
      fail file_rules.refusal(
        @name,
        "doesn't fit, since a draft has up to {most_in_draft} documents.",
      )
    }

    check_name_is_free(@name, tender.documents.map(document => document.name))
    tender.documents.push(new_version(@name, 1, saved, edit tx))

    db.tenders.put(@tender_id, tender)
  }
}

// The name is sent by itself, since a browser alters some characters in an upload's own.
export mutation add(
  _: Staff,
  tender_id: Text,
  name: Text,
  upload: Upload<file_rules.most_bytes>,
) -> After<Addition, ()> {
  After(Addition { tender_id, name, upload })
}

export mutation remove(buyer: Staff, edit db: State, tender_id: Text, id: Text) {
  var tender = tenders.draft(db, buyer, tender_id)
  at = tender.documents.find_where(document => document.id == id)
    else fail calls.invalid("That document has already been removed.")
  _ = tender.documents.remove(at)
  db.tenders.put(tender_id, tender)
}

// ## Any new file

pub fn check_name_is_free(name: Str, taken: [Text]) {
  key = unicode.name_key(name)
  if taken.first_where(other => unicode.name_key(other) == key) is some(other) {
    fail file_rules.refusal(name, "has a name that's taken, by “{other}”.")
  }
}

pub fn new_version(name: Str, version: Int, saved: SavedFile, edit tx: Tx) -> Document {
  Document { id: tx.new_id(), name, version, file: saved.file, added_at: tx.now }
}
