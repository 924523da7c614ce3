// The list of buyers. For a supplier the query is refused, and they get the error page.
import avatar { Avatar }
import icons { Icon }
import widgets/menus { Menu, MenuItem }
import ../../src/account
import ../../src/people { Person }
import ../../src/roles { Role }
import ./layout { Field, Shell }

view PeopleScreen() at "/people" in Shell {
  live buyers = await Server.people.list()
  live is_admin = await Server.account.is_admin()

  <title>"Buyers"</title>
  <hgroup>
    <h1>"Buyers"</h1>
    <p>"These people see every question and who asked it, and can publish answers."</p>
  </hgroup>
  <div class="with-aside">
    <div class="card">
      <ul class="list">
        for person in @buyers { <PersonRow person={person}/> }
      </ul>
    </div>
    if @is_admin { <InviteBuyer/> }
  </div>
}

view InviteBuyer() {
  <form
    class="card"
    on.submit={
      await Server.people.invite(form)
      form.reset()
    }
  >
    <h2>"Invite a colleague"</h2>
    <Field label="Their name" name="name" required autocomplete="off"/>
    <Field label="Their email" name="email" type="email" required autocomplete="off"/>
    <label>
      "Their role"
      <select name="role">
        <option value="buyer">"Buyer"</option>
        <option value="admin">"Admin"</option>
      </select>
    </label>
    <p class="muted">"An admin can demote or disable any other admin, including you."</p>
    <button class="primary">"Invite"</button>
  </form>
}

// A buyer, or a supplier's contact.
pub view PersonRow(person: Person) {
  <li class="person" tabindex="-1">
    <Avatar name={person.name}/>
    <div>{person.name}<small>{person.email}</small></div>
    if person.role is :admin { <span class="badge primary">"Admin"</span> }
    if person.is_disabled {
      <span class="badge danger">"Disabled"</span>
    } else if person.is_invited {
      <span class="badge">"Invited"</span>
    }
    if person.may_change { <PersonMenu person={person}/> }
  </li>
}

view PersonMenu(person: Person) {
  live other_role = if person.role is :admin { Role.buyer } else { Role.admin }

  <Menu class="ghost icon" aria-label="Change {person.email}">
    view label() { <Icon name={icons.ellipsis}/> }
    if person.role is not :supplier {
      <MenuItem on.click={await Server.people.set_role(person.id, @other_role)}>
        "Make {@other_role.name}"
      </MenuItem>
    }
    <MenuItem on.click={await Server.people.set_disabled(person.id, not person.is_disabled)}>
      if person.is_disabled { "Enable" } else { "Disable" }
    </MenuItem>
    if person.is_invited {
      <MenuItem on.click={await Server.people.withdraw(person.id)}>"Withdraw invitation"</MenuItem>
    }
  </Menu>
}
