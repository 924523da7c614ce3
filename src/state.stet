// What the server saves. Rows are held in memory, and each change is synced to a log on disk before
// the reply is sent.
part rows
part rules

import time { Date }
import server/members
import server/private_rows { Private }
import server/saved_state { Tx }
import server/store
import ../share/closing
import ./roles { Role }
import ./swiss_time

// Each Private row's owner is a supplier.
pub type State {
  pub names: store.Table<Text, UserName> = store.Table(),               // by user
  pub suppliers: store.Table<Text, Private<Supplier>> = store.Table(),  // by id

  // The id of the supplier that each user works for.
  pub contacts: store.Table<Text, Text, store.InMemory, ContactIndexes> = store.Table(),
  pub tenders: store.Table<Text, Tender> = store.Table(),  // by id

  // When each supplier was invited, by tender and supplier.
  pub invitations: store.Table<(Text, Text), Moment> = store.Table(),
  pub questions: store.Table<(Text, Text), Private<Question>> = store.Table(),  // by tender and id
  pub answers: store.Table<(Text, Int), Answer> = store.Table(),  // by tender and number

  // By tender, supplier and the answer's number.
  pub acknowledgments: store.Table<(Text, Text, Int), Acknowledgment> = store.Table(),
}

pub State is store.Tables

pub const database = saved_state.Database<State>.new()

// Users sign in with an email address that they've shown is theirs. Their session is in a cookie.
pub const store_options: saved_state.Options = saved_state.Options {
  members: members.Options {
    token_transport: :cookie,
    names: :confirmed_emails,
    // So that an admin who leaves can be removed by another.
    top_role: Role.admin.rank(),
  },
}

pub fn State.contacts_of(self, supplier_id: Str) -> List<Text> {
  @contacts.all_with_key(it => it.supplier, supplier_id).keys()
}

pub fn State.is_draft(self, tender_id: Str) -> Bool { @invitations.count_under(tender_id) == 0 }

// This is never saved, so it can't fall out of step with the answers.
pub fn State.closing_date(self, tender_id: Str) -> Date {
  tender = @tenders.get(tender_id) else panic("the caller has found this tender")
  material = @answers.all().under(tender_id).values().filter(answer => answer.is_material)
  material_dates = material.map(answer => swiss_time.date(answer.published_at))
  closing.closing_date(tender.original_closing, material_dates)
}

// A tender is open until the end of its closing date, in Switzerland.
pub fn State.has_closed(self, tender_id: Str, now: Moment) -> Bool {
  swiss_time.date(now) > @closing_date(tender_id)
}

// The numbers of the material answers that a supplier hasn't acknowledged.
pub fn State.unacknowledged(self, tender_id: Text, supplier_id: Text) -> List<Int> {
  claim every number: Int {
    result.has(number)
      == (@answers.row((tender_id, number))?.is_material == true
        and @acknowledgments.row((tender_id, supplier_id, number)) is none)
  }

  @answers.all()
    .under(tender_id)
    .to_list()
    .filter(
      ((key, answer)) => answer.is_material
        and not @acknowledgments.has((tender_id, supplier_id, key.1))
    )
    .map(((key, _)) => key.1)
}
