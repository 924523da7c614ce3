// What the server saves. Rows are held in memory, and each change is synced to a log on disk before
// the reply is sent.
part facts
part rows
part rules

import time { Date }
import server/attachments
import server/members
import server/private_rows { Private }
import server/saved_state { Tx }
import server/store
import ../share/closing
import ./list_lemmas { filter_keeps_order }
import ./roles { Role }
import ./swiss_time

// Each Private row's owner is a supplier.
pub type State {
  pub names: store.Table<Text, UserName> = store.Table(),               // by user
  pub suppliers: store.Table<Text, Private<Supplier>> = store.Table(),  // by id

  // The id of the supplier that each user works for.
  pub contacts: store.Table<Text, Text, store.InMemory, ContactIndexes> = store.Table(),
  pub tenders: store.Table<Text, Tender> = store.Table(),  // by id

  // When each supplier was invited, by tender and supplier.
  pub invitations: store.Table<(Text, Text), Moment> = store.Table(),
  pub questions: store.Table<(Text, Text), Private<Question>> = store.Table(),  // by tender and id
  pub answers: store.Table<(Text, Int), Answer> = store.Table(),  // by tender and number

  // By tender, supplier and the answer's number.
  pub acknowledgments: store.Table<(Text, Text, Int), Acknowledgment> = store.Table(),
}

pub State is store.Tables

pub const database = saved_state.Database<State>.new()

// Users sign in with an email address that they've shown is theirs. Their session is in a cookie.
pub const store_options: saved_state.Options = saved_state.Options {
  members: members.Options {
    token_transport: :cookie,
    names: :confirmed_emails,
    // So that an admin who leaves can be removed by another.
    top_role: Role.admin.rank(),
  },
}
