// The rules that every change has to follow, whichever mutation makes it. If one is broken, nothing
// is saved. Each `proved require` has the prover show that no mutation ever breaks that rule.
part of state

pub State is saved_state.Stored {
  keeps_members = true
  keeps_jobs = true
  staff_role = Role.buyer.rank()  // The lowest rank for an export that takes `Staff`.

  fn rules(before: State, after: State, edit tx: Tx) {
    // A new table won't compile until it's listed here.
    State { names, suppliers, contacts, tenders } = after
    is_buyer = tx.role >= Role.buyer.rank()

    leaves_buyers_tables = names.all_changes(before.names, (id, _, _) => id == tx.user_id)
      and suppliers.all_changes(before.suppliers, (_, _, _) => false)
      and contacts.all_changes(before.contacts, (_, _, _) => false)
      and tenders.all_changes(before.tenders, (_, _, _) => false)
    only_buyers =
      tx.keeps_rule("only a buyer does a buyer's work", is_buyer or leaves_buyers_tables)
    proved require only_buyers

    tx.guard_rule("nobody changes sides", nobody_changes_sides(before, after, tx.members))
  }
}

// A contact who moved to another supplier or became a buyer would take what they know with them.
fn nobody_changes_sides(before: State, after: State, accounts: members.Members) -> Bool {
  contacts_stay = after.contacts.all_changes(before.contacts, (id, old_supplier, new_supplier) => {
    match accounts.get(id) {
      some(account) => old_supplier is none and account.role < Role.buyer.rank()
      none => new_supplier is none
    }
  })

  contacts_stay
    and accounts.new_roles().all(it => it.role < Role.buyer.rank() or not after.contacts.has(it.id))
}
