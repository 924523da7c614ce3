import test_tabs { css }
import server/scenarios { kill, start }
import ./account
import ./cast { add_supplier, invited, new_firm, signed_in }
import ./main { play }

test "a buyer adds a supplier, corrects it, and invites a contact" with scenarios, test_tabs {
  play(() => {
    tab = invited("ruth", :buyer).0.open_tab("/suppliers")
    tab.click("New supplier")
    tab.type("Company name", "Asanti")
    tab.type("Country", "Ghana")
    tab.click("Save")
    expect tab.is_visible("Nobody can sign in for this supplier.")

    tab.click("Edit Asanti")
    tab.type("Company name", "Asante")
    tab.click("Save")
    tab.click("Add a contact for Asante")
    tab.type("Their name", "Ama Owusu")
    tab.type("Their email", "ama@example.com")
    tab.click("Send invitation")
    expect tab.texts(css(".supplier :is(h2, p, small, .badge)"))
      == ["Asante", "Ghana", "ama@example.com", "Invited"]

    tab.click("Change ama@example.com")
    tab.click("Withdraw invitation")
    expect tab.is_visible("Nobody can sign in for this supplier.")
  })
}

test "two suppliers can't have the same name" with scenarios {
  play(() => {
    buyer = signed_in("admin")
    _ = add_supplier(buyer, "Asante")
    expect buyer.send(Server.suppliers.add(Company { name: " ASANTE", country: "" })) fails e
      and e.message == "There's already a supplier with that name."
  })
}

test "nobody changes sides, even before they've accepted their invitation" with scenarios {
  play(() => {
    admin = signed_in("admin")
    asante = add_supplier(admin, "Asante")
    rio = add_supplier(admin, "Río Verde")
    admin.send(Server.suppliers.add_contact(asante, "Ama", "ama@example.com"))
    admin.send(Server.people.invite("Ruth", "ruth@example.com", :buyer))
    for email in ["ama@example.com", " AMA@example.com", "ruth@example.com"] {
      expect admin.send(Server.suppliers.add_contact(rio, "Someone", email)) fails e
        and e.message == "That address belongs to a buyer or to another supplier."
    }

    ama = admin.send(Server.suppliers.list())[0].contacts[0].id
    ruth = admin.send(Server.people.list())[1].id
    for call in [
      Server.people.invite("Ama", "ama@example.com", :buyer),
      Server.people.set_role(ama, :buyer),
      Server.people.set_role(ruth, :supplier),
    ] {
      expect admin.send(call) fails e and e.message.contains("can't change sides")
    }
  })
}

test "a contact can't invite anyone to be a buyer" with scenarios {
  play(() => {
    ama = new_firm(signed_in("admin"), "Asante", "Ama Owusu").contact
    expect ama.send(Server.people.invite("Ama", "ama2@example.com", :buyer)) fails e
      and e.kind is :forbidden
  })
}

test "a contact isn't made an admin by the server's settings" with scenarios {
  play(() => {
    _ = new_firm(signed_in("admin"), "Asante", "Ama Owusu")
    for (name, is_buyer) in [("ama", false), ("ruth", true)] {
      kill()
      start(["ADMIN_EMAIL={name}@example.com"])
      expect signed_in(name).send(Server.account.is_buyer()) == is_buyer
    }
  })
}

test "until a contact accepts, inviting them again corrects their name" with scenarios {
  play(() => {
    admin = signed_in("admin")
    asante = add_supplier(admin, "Asante")
    admin.send(Server.suppliers.add_contact(asante, "Ama Owsu", "ama@example.com"))
    admin.send(Server.suppliers.add_contact(asante, "Ama Owusu", "ama@example.com"))
    expect admin.send(Server.suppliers.list())[0].contacts.map(it => it.name) == ["Ama Owusu"]
  })
}
