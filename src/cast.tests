// The people in a scene. Each has an address at example.com, and the password "a-password".
import calls { Edit }
import server/scenarios {
  Checkpoint, TestClient, anonymous, as_user, becomes_true, checkpoint, last_as_reply,
}
import ./account
import ./people
import ./reset
import ./roles { Role }
import ./suppliers { Company }

// The settings in `play` add an admin, who is `signed_in("admin")`.
pub fn signed_in(name: Str) -> TestClient {
  signing_in = Server.account.sign_in("{name}@example.com", "a-password")
  as_user(name).with_login(anonymous().post_call(signing_in))
}

// Returns the code in the newest mail to them, which starts with a link that ends in it.
pub fn mailed_code(name: Str, since: Checkpoint) -> Text {
  to_them: Text = "MAIL {name.lower_ascii()}@example.com"
  expect becomes_true(20s, () => not since.outgoing_calls(to_them).is_empty())
  line = copy last_as_reply(since.outgoing_calls(to_them)).body.lines()[0]
  Text(line.cut('#').1 else line)
}

// Has someone who was invited choose a password and sign in.
pub fn accept(login: Str, since: Checkpoint) -> TestClient {
  anonymous().send(Server.reset.set_password(mailed_code(login, since), "a-password"))
  signed_in(login)
}

// ## Buyers

// Returns a buyer whom the admin has invited, and their account's id.
pub fn invited(name: Str, role: Role = :buyer) -> (TestClient, Text) {
  (admin, since) = (signed_in("admin"), checkpoint())
  admin.send(Server.people.invite(name, "{name}@example.com", role))
  anonymous().send(Server.reset.set_password(mailed_code(name, since), "a-password"))
  (signed_in(name), buyer_id(admin, name))
}

pub fn buyer_id(staff: TestClient, name: Str) -> Text {
  everyone = staff.send(Server.people.list())
  copy (everyone.first_where(it => it.email == "{name}@example.com") else panic("not listed")).id
}

// ## Suppliers

// A supplier's id, and its first contact, who is signed in.
pub data Firm { id: Text, contact: TestClient }

// Returns its id.
pub fn add_supplier(buyer: TestClient, name: Str) -> Text {
  buyer.send(Server.suppliers.add(Company { name, country: "" }))
}

pub fn rename(buyer: TestClient, supplier_id: Str, name: Str, country: Str = "") {
  listed = buyer.send(Server.suppliers.list())
  was = listed.first_where(it => it.id == supplier_id)?.company else panic("not listed")
  _ = buyer.send(Server.suppliers.update(supplier_id, Edit.of(was, Company { name, country })))
}

pub fn new_firm(buyer: TestClient, name: Str, contact_name: Str) -> Firm {
  id = add_supplier(buyer, name)
  Firm { id, contact: new_contact(buyer, id, contact_name) }
}

// Their address is made from their first name.
pub fn new_contact(buyer: TestClient, supplier_id: Str, name: Str) -> TestClient {
  (login, since) = (name.cut(' ').0.lower_ascii(), checkpoint())
  buyer.send(Server.suppliers.add_contact(supplier_id, name, "{login}@example.com"))
  accept(login, since)
}

pub fn set_disabled(buyer: TestClient, login: Str, is_disabled: Bool) {
  contacts = buyer.send(Server.suppliers.list()).flat_map(it => it.contacts)
  contact = contacts.first_where(it => it.email == "{login}@example.com") else panic("not listed")
  buyer.send(Server.people.set_disabled(contact.id, is_disabled))
}
