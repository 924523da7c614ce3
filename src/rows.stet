// The rows that the server saves. A form shows the message that follows each `where`.
part of state

pub type UserName = Text
  where not it.is_blank() and it.char_count() <= 100, "Enter a name of up to 100 characters."

// ## Suppliers

pub type CompanyName = Text
  where not it.is_blank() and it.char_count() <= 100, "Enter a name of up to 100 characters."

pub type Country = Text where it.char_count() <= 60, "Keep this to 60 characters."

pub data Supplier {
  name: CompanyName,
  country: Country,
  former_names: List<FormerName> = [],  // oldest first
}

// A tender that closed before this Swiss day goes on using this name.
pub data FormerName { name: CompanyName, replaced_on: Date }

pub data ContactIndexes { supplier: store.Index<Text> }

pub ContactIndexes is store.Indexes<Text, Text> {
  fn add_keys(edit self, _user_id: Text, supplier_id: Text) { @supplier.add(supplier_id) }
}

// ## Tenders

pub type Title = Text
  where not it.is_blank() and it.char_count() <= 120, "Enter a title of up to 120 characters."

pub type Description = Text where it.char_count() <= 2_000, "Keep this to 2,000 characters."

// `documents` are those of the draft. They stay here when an answer replaces or withdraws them.
pub data Tender {
  title: Title,
  description: Description,
  original_closing: Date,
  documents: List<Document> = [],
}

// ## Documents

// One version of a document. Each has an id of its own.
pub data Document { id: Text, name: Text, version: Int, file: attachments.File, added_at: Moment }

pub type DocumentChange =
  | added(Document)
  | replaced(earlier: Document, later: Document)
  | withdrawn(Document)

// ## Questions

pub type QuestionText = Text
  where not it.is_blank() and it.char_count() <= 2_000,
    "Write a question of up to 2,000 characters."

pub type QuestionStatus = waiting | withdrawn | set_aside | answered(number: Int)

pub data Question { text: QuestionText, asker_id: Text, asked_at: Moment, status: QuestionStatus }

// ## Answers

pub type AnswerText = Text
  where not it.is_blank() and it.char_count() <= 5_000, "Write an answer of up to 5,000 characters."

// Every bidder may read all of this, so it has no link to the questions that it settles.
pub data Answer {
  question: QuestionText,
  text: AnswerText,
  is_material: Bool,
  published_at: Moment,
  corrects: Int? = none,  // the number of an earlier answer
  changes: List<DocumentChange> = [],
}

pub data Acknowledgment { user_id: Text, at: Moment }
