// The buyers' list of suppliers, and of the contacts who sign in for each.
import calls { Edit }
import text_search
import time { Date }
import unicode
import server/backend { After, Now, Staff, Tx, User }
import server/members
import server/password_reset
import server/private_rows { Private }
import ./access
import ./account_mail
import ./people { Person }
import ./roles { Role }
import ./state { database, FormerName, State, Supplier, UserName, keeps_past_names }
import ./swiss_time

pub data Company { name: state.CompanyName, country: state.Country }
pub data ListedSupplier { key id: Text, company: Company, contacts: List<Person> }

fn Company.new(supplier: Supplier) -> Company {
  Company { name: supplier.name, country: supplier.country }
}

export query list(buyer: Staff) -> List<ListedSupplier> {
  db = database.state()
  by_name = access.suppliers(db, User.of_staff(buyer)).sorted_by(it => text_search.fold(it.1.name))
  by_name.map(((id, supplier)) => ListedSupplier {
    id,
    company: Company(supplier),
    contacts: db.contacts_of(id)
      .filter_map(contact_id => database.members().get(contact_id))
      .map(member => Person(member, buyer)),
  })
}

export mutation add(buyer: Staff, edit db: State, edit tx: Tx, company: Company) -> Text {
  id = tx.new_id()
  check_name_is_free(db, buyer, id, company.name)
  db.suppliers.insert(id, Private(id, Supplier { name: company.name, country: company.country }))
  id
}

export mutation update(
  buyer: Staff,
  edit db: State,
  now: Now,
  id: Text,
  change: Edit<Company>,
) -> Company {
  saved = access.supplier(db, User.of_staff(buyer), id)
    else fail calls.not_found("There's no such supplier.")
  company = change.over(Company(saved))
  check_name_is_free(db, buyer, id, company.name)
  db.suppliers.put(id, Private(id, edited(saved, company, swiss_time.date(now))))
  company
}

fn edited(supplier: Supplier, company: Company, today: Date) -> Supplier {
  claim keeps_past_names(supplier, result, today)

  var former_names = supplier.former_names
  if company.name != supplier.name {
    former_names.push(FormerName { name: supplier.name, replaced_on: today })
  }

  Supplier { name: company.name, country: company.country, former_names }
}

fn check_name_is_free(db: State, buyer: Staff, id: Str, name: Str) {
  for (other_id, other) in access.suppliers(db, User.of_staff(buyer)) {
    if other_id != id and unicode.name_key(other.name) == unicode.name_key(name) {
      fail calls.invalid("There's already a supplier with that name.", field: "name")
    }
  }
}

// Mails them a link to choose a password. Until they've used it, adding them again sends a new one.
export mutation add_contact(
  _: Staff,
  supplier_id: Text,
  name: UserName,
  email: Text,
) -> After<NewContact, ()> {
  account_mail.check_can_send()
  After(NewContact { supplier_id, name, email })
}

data NewContact { supplier_id: Text, name: UserName, email: Text }

NewContact is backend.Change {
  fn save(self, buyer: Staff, edit db: State, edit tx: Tx) {
    if not db.suppliers.has(@supplier_id) { fail calls.not_found("There's no such supplier.") }
    if tx.members.any_by_name(@email) is some(known) and db.contacts.get(known.id) != @supplier_id {
      fail belongs_elsewhere()
    }

    member = password_reset.invite(edit tx, @email, members.as_staff(buyer), database)
    make_contact(edit db, member, @supplier_id)
    db.names.put(member.id, @name)
  }
}

// This goes by the account itself, so it holds however the address was spelled.
fn make_contact(edit db: State, member: members.Member, supplier_id: Str) {
  spec was = old db.contacts.row(member.id)
  claim succeeds == (member.role < Role.buyer.rank() and (was is none or was == supplier_id))
  claim if succeeds { db.contacts.row(member.id) == supplier_id }

  works_elsewhere = db.contacts.get(member.id) is some(other) and other != supplier_id
  if member.role >= Role.buyer.rank() or works_elsewhere { fail belongs_elsewhere() }
  db.contacts.put(member.id, supplier_id)
}

fn belongs_elsewhere() -> calls.CallError {
  calls.invalid("That address belongs to a buyer or to another supplier.", field: "email")
}
