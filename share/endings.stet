// How a version of a document stopped being current. The page, the mail and the records all use
// these words for it.

pub type Ending = replaced(answer: Int) | withdrawn(answer: Int)

pub fn Ending.label(self) -> Text {
  match self {
    :replaced(number) => "Replaced by answer {number}"
    :withdrawn(number) => "Withdrawn by answer {number}"
  }
}

// The label, for the middle of a sentence.
pub fn Ending.words(self) -> Text { @label().lower_ascii() }
