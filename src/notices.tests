import tasks
import test_tabs { open_tab }
import server/scenarios { anonymous, checkpoint, day, move_clock, wait }
import ./cast { invited, mailed_code, new_contact, new_firm, set_disabled }
import ./mailboxes { catch_up_mail, mail_to, topics }
import ./main { play }
import ./people
import ./questions
import ./reset
import ./scene { invite, march, new_draft, open_tender }
import ./suppliers

test "every contact of every bidder is mailed the same answer, and nobody else is" with scenarios {
  play(() => {
    s = open_tender()
    _ = new_contact(s.buyer, s.asante.id, "Kofi Mensah")
    _ = new_contact(s.buyer, s.asante.id, "Yaw Boateng")
    _ = new_firm(s.buyer, "Sambirano", "Hery Rakoto")
    yaw = s.buyer.send(Server.suppliers.list())[0].contacts[2].id
    s.buyer.send(Server.people.set_disabled(yaw, true))
    move_clock(day * 3)

    since = checkpoint()
    _ = s.publish(:material)
    wait(30s)
    expect mail_to("ama", since)
        .flat_map(text => text.lines().filter(line => not line.is_blank()).map(line => Text(line)))
      == [
        "Question: What are the terms?",
        "Answer: In jute bags.",
        "This could change your bid. Please acknowledge it.",
        "Bids close at the end of Thursday 11 March 2027, Swiss time.",
        "https://app.example/tenders/{s.id}/answers",
      ]
    for name in ["kofi", "luis"] { expect mail_to(name, since) == mail_to("ama", since) }
    expect since.outgoing_calls("MAIL").size == 3
  })
}

test "suppliers hear of their invitation, and only buyers hear of a question" with scenarios {
  play(() => {
    since = checkpoint()
    s = open_tender()
    wait(30s)
    expect mail_to("luis", since).count(text => text.contains("invited to bid")) == 1

    asking = checkpoint()
    _ = s.asante.contact.send(Server.questions.ask(s.id, "May we ship from Tema?"))
    wait(30s)
    expect mail_to("admin", asking).size == 1 and asking.outgoing_calls("MAIL").size == 1
  })
}

// ## Who hears for a supplier

test "a mistyped address isn't mailed an answer" with scenarios {
  play(() => {
    s = open_tender()
    s.buyer.send(Server.suppliers.add_contact(s.asante.id, "Kofi Mensah", "kofi@exmaple.com"))
    wait(30s)
    move_clock(day * 8)
    since = checkpoint()
    _ = s.publish(:material)
    wait(30s)
    expect since.outgoing_calls("MAIL kofi@exmaple.com").map(it => it.contains("jute")) == [false]
  })
}

test "a contact who was disabled during a material answer is mailed the new date" with scenarios {
  play(() => {
    s = open_tender()
    set_disabled(s.buyer, "luis", true)
    move_clock(day * 3)
    _ = s.publish(:material)
    wait(30s)
    since = checkpoint()
    set_disabled(s.buyer, "luis", false)
    wait(30s)
    expect mail_to("luis", since).map(it => it.contains("Thursday 11 March 2027")) == [true]
  })
}

fn reset_password(name: Str) {
  since = checkpoint()
  anonymous().send(Server.reset.send_link("{name}@example.com"))
  anonymous().send(Server.reset.set_password(mailed_code(name, since), "another-password"))
}

test "a contact only hears that there's news until they join, and then catches up once"
    with scenarios, test_tabs {
  play(() => {
    (s, added) = (open_tender(), checkpoint())
    s.buyer.send(Server.suppliers.add_contact(s.asante.id, "Kofi Mensah", "kofi@example.com"))
    code = mailed_code("kofi", added)
    move_clock(day * 3)
    thursday = checkpoint()
    _ = s.publish(:material)
    wait(30s)
    expect mail_to("ama", thursday).map(it => it.contains("Answer: In jute bags.")) == [true]
    expect topics("kofi", thursday) == ["nothing"]
    expect mail_to("kofi", thursday) == [
      "There's news for you. To read it, accept your invitation, or ask the buyer for a new link.\n",
    ]

    move_clock(day)
    friday = checkpoint()

    tab = open_tab("/reset#{code}")
    tab.type("Password", "a-password")
    tab.set_network(each(:ok, :lost_reply(1)))
    tab.click("Set password")
    wait(30s)
    expect mail_to("kofi", friday) == [catch_up_mail(s)]

    later = checkpoint()
    reset_password("kofi")
    wait(30s)
    expect topics("kofi", later) == []
  })
}

test "a contact who is enabled again catches up on their company's open tenders" with scenarios {
  play(() => {
    s = open_tender()
    invite(s.buyer, new_draft(s.buyer, "Sugar", march(4)), [s.rio.id])
    invite(s.buyer, new_draft(s.buyer, "Butter", march(31)), [s.asante.id])
    set_disabled(s.buyer, "luis", true)
    move_clock(day * 3)
    _ = s.publish(:material)
    wait(30s)
    move_clock(day)

    friday = checkpoint()
    for _ in 0..2 {
      set_disabled(s.buyer, "luis", false)
      wait(30s)
      expect mail_to("luis", friday) == [catch_up_mail(s)]
    }

    expect friday.outgoing_calls("MAIL").size == 1
  })
}

test "a contact who is enabled by two buyers at once catches up once" with scenarios {
  set_time_limit(5m)
  play(() => {
    s = open_tender()
    set_disabled(s.buyer, "luis", true)
    wait(30s)
    luis = s.buyer.send(Server.suppliers.list())[1].contacts[0].id
    buyers = [s.buyer, invited("ruth").0]
    since = checkpoint()
    enabling = Server.people.set_disabled(luis, false)
    _ = simulate(only: [], () => tasks.map_index(2, i => buyers[i].post_call(enabling).status()))
    wait(30s)
    expect topics("luis", since) == ["Cocoa beans"]
  })
}

type Step = join | disable | enable | reset | answer | invite_to_butter | skip_three_days
type Steps = List<Step> where it.size <= 12

// Kofi is added for Asante. Butter closes on 5 March, and Asante isn't invited to it yet.
test "a contact is mailed what they may know, whatever happens to their account" (steps: Steps)
    with scenarios {
  set_time_limit(5m)
  play(() => {
    s = open_tender()
    butter = new_draft(s.buyer, "Butter", march(5))
    invite(s.buyer, butter, [s.rio.id])
    s.buyer.send(Server.suppliers.add_contact(s.asante.id, "Kofi", "kofi@example.com"))
    wait(30s)

    var has_joined = false, is_disabled = false, bids_for_butter = false, today = 1
    for step in steps {
      var open = List<Text>(), news = List<Text>()
      if bids_for_butter and today <= 5 { open.push("Butter") }
      if today <= 10 { open.push("Cocoa beans") }

      since = checkpoint()
      match step {
        :join if not has_joined and not is_disabled => {
          _ = new_contact(s.buyer, s.asante.id, "Kofi")
          (has_joined, news) = (true, open)
        }
        :disable | :enable => {
          set_disabled(s.buyer, "kofi", step is :disable)
          if is_disabled { news = open }
          is_disabled = step is :disable
        }
        :reset if has_joined and not is_disabled => {
          move_clock(10m)
          reset_password("kofi")
        }
        :answer if today <= 10 => {
          _ = s.publish(:minor)
          news = ["Cocoa beans"]
        }
        :invite_to_butter if today <= 5 and not bids_for_butter => {
          invite(s.buyer, butter, [s.asante.id])
          (bids_for_butter, news) = (true, ["Butter"])
        }
        :skip_three_days if today <= 10 => {
          move_clock(day * 3)
          today += 3
        }
        else => continue
      }

      wait(30s)
      told: List<Text> = news.map(title => if has_joined { title } else { "nothing" })
      expect topics("kofi", since) == if is_disabled { [] } else { told }
    }
  })
}

test "a buyer who hasn't joined isn't told which tender a question is about" with scenarios {
  play(() => {
    (s, since) = (open_tender(), checkpoint())
    s.buyer.send(Server.people.invite("Ruth", "ruth@example.com", :buyer))
    _ = s.asante.contact.send(Server.questions.ask(s.id, "Why?"))
    wait(30s)
    expect topics("ruth", since) == ["nothing"] and topics("admin", since) == ["Cocoa beans"]
  })
}
