// Where each answer is on its tender's Answers tab.

// The id of the answer's card.
pub fn anchor(number: Int) -> HtmlName { "answer-{number}" }

pub fn address(tender_id: Str, number: Int) -> Href {
  "/tenders/{tender_id}/answers#{anchor(number)}"
}
