// What follows from the saved rows. None of it is saved, so it can't fall out of step with them.
part of state

pub fn State.contacts_of(self, supplier_id: Str) -> List<Text> {
  claim every id: Text { result.has(id) == (@contacts.row(id) == supplier_id) }
  claim result.strictly_sorted((a, b) => a < b)

  @contacts.all_with_key(it => it.supplier, supplier_id).keys()
}

// The ids of the suppliers that are invited to a tender.
pub fn State.invited_to(self, tender_id: Str) -> List<Text> {
  claim every id: Text {
    result.has(id) == (@invitations.row((tender_id, id)) is not none)
  }

  claim result.strictly_sorted((a, b) => a < b)

  @invitations.all().under(tender_id).keys().map(key => key.1)
}

pub fn State.is_draft(self, tender_id: Str) -> Bool {
  claim result == every id: Text { @invitations.row((tender_id, id)) is none }

  @invitations.count_under(tender_id) == 0
}

// What the supplier was called at the end of that day, or is now if that's still to come.
pub fn Supplier.name_on(self, day: Date) -> Text {
  @former_names.first_where(former => former.replaced_on > day)?.name else @name
}

// ## Answers

pub data NumberedAnswer { number: Int, answer: Answer }

// The oldest comes first.
pub fn State.answers_in(self, tender_id: Str) -> List<NumberedAnswer> {
  claim every row in result { @answers.row((tender_id, row.number)) == row.answer }
  claim every number: Int {
    if @answers.row((tender_id, number)) is some(answer) {
      result.has(NumberedAnswer { number, answer })
    }
  }

  claim result.strictly_sorted((a, b) => a.number < b.number)

  // A loop moves each answer, where `map` would copy it a second time.
  rows = @answers.all().under(tender_id).to_list()
  spec wanted = rows.map(((key, answer)) => NumberedAnswer { number: key.1, answer })
  var numbered = List<NumberedAnswer>()
  for done, (key, answer) in take rows {
    invariant numbered == wanted[..done]

    numbered.push(NumberedAnswer { number: key.1, answer })
  }

  numbered
}

// ## Material answers

pub spec fn State.is_material(self, tender_id: Str, number: Int) -> Bool {
  @answers.row((tender_id, number)) is some(answer) and answer.is_material
}

// The numbers of a tender's material answers, oldest first.
pub fn State.material_numbers(self, tender_id: Str) -> List<Int> {
  claim every number in result { @is_material(tender_id, number) }
  claim every number: Int {
    if @is_material(tender_id, number) { result.has(number) }
  }

  claim result.strictly_sorted((a, b) => a < b)

  numbers = @answers.all().under(tender_id).keys().map(key => key.1)
  proof filter_keeps_order(
    numbers,
    number => @answers.get((tender_id, number))?.is_material == true,
    (a, b) => a < b,
  )
  numbers.filter(number => @answers.get((tender_id, number))?.is_material == true)
}

// Whether this is a material answer that the supplier hasn't acknowledged.
pub spec fn State.is_owed(self, tender_id: Str, supplier_id: Str, number: Int) -> Bool {
  @is_material(tender_id, number) and @acknowledgments.row((tender_id, supplier_id, number)) is none
}

pub spec fn State.is_up_to_date(self, tender_id: Str, supplier_id: Str) -> Bool {
  every number: Int { not @is_owed(tender_id, supplier_id, number) }
}

// The numbers of the material answers that a supplier hasn't acknowledged, oldest first.
pub fn State.unacknowledged(self, tender_id: Str, supplier_id: Str) -> List<Int> {
  claim every number: Int {
    result.has(number) == @is_owed(tender_id, supplier_id, number)
  }

  claim result.strictly_sorted((a, b) => a < b)
  claim result.is_empty() == @is_up_to_date(tender_id, supplier_id)

  numbers = @material_numbers(tender_id)
  proof filter_keeps_order(
    numbers,
    number => not @acknowledgments.has((tender_id, supplier_id, number)),
    (a, b) => a < b,
  )
  owed = numbers.filter(number => not @acknowledgments.has((tender_id, supplier_id, number)))
  prove owed.is_empty() or @is_owed(tender_id, supplier_id, owed[0])
  owed
}

// ## The closing date

// The day on which an answer was published, in Switzerland.
pub fn State.answer_date(self, tender_id: Str, number: Int) -> Date {
  claim @answers.row((tender_id, number)) is some(saved)
    and result == swiss_time.date(saved.published_at)

  answer = @answers.get((tender_id, number)) else panic("the caller has found this answer")
  swiss_time.date(answer.published_at)
}

// Whether a day is after the original date, and over five weekdays after each material answer.
pub spec fn State.is_too_late(self, tender_id: Str, day: Date) -> Bool {
  @tenders.row(tender_id) is some(tender) and day > tender.original_closing and every number: Int {
    if @answers.row((tender_id, number)) is some(answer) and answer.is_material {
      day > closing.five_weekdays_after(swiss_time.date(answer.published_at))
    }
  }
}

pub fn State.closing_date(self, tender_id: Str) -> Date {
  claim every day: Date { (day > result) == @is_too_late(tender_id, day) }

  tender = @tenders.get(tender_id) else panic("the caller has found this tender")
  material_dates = @material_numbers(tender_id).map(number => @answer_date(tender_id, number))
  closing.closing_date(tender.original_closing, material_dates)
}

// A tender is open until the end of its closing date, in Switzerland.
pub fn State.has_closed(self, tender_id: Str, now: Moment) -> Bool {
  claim result == @is_too_late(tender_id, swiss_time.date(now))

  swiss_time.date(now) > @closing_date(tender_id)
}

// ## Documents

// The version that a change brings. A withdrawal brings none.
pub fn DocumentChange.brought(self) -> Document? {
  match self {
    :added(document) | :replaced(_, document) => document
    :withdrawn(_) => none
  }
}

// Whether this version is in the tender's terms, or was brought by one of its answers.
pub spec fn State.has_version(self, tender_id: Str, document: Document) -> Bool {
  (@tenders.row(tender_id) is some(tender) and tender.documents.has(document)) or any number: Int {
    @answers.row((tender_id, number)) is some(answer) and answer.brings(document)
  }
}

// Whether one of the tender's answers has replaced or withdrawn the version with this id.
pub spec fn State.has_ended(self, tender_id: Str, id: Str) -> Bool {
  any number: Int {
    @answers.row((tender_id, number)) is some(answer) and answer.ends(id)
  }
}

pub spec fn State.is_current(self, tender_id: Str, document: Document) -> Bool {
  @has_version(tender_id, document) and not @has_ended(tender_id, document.id)
}

pub spec fn Answer.brings(self, document: Document) -> Bool {
  any change in @changes {
    change is :added(new) | :replaced(_, new) and new == document
  }
}

pub spec fn Answer.ends(self, id: Str) -> Bool {
  any change in @changes { change.ends(id) }
}

pub spec fn DocumentChange.ends(self, id: Str) -> Bool {
  self is :replaced(earlier, _) | :withdrawn(earlier) and earlier.id == id
}
