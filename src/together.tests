// What happens when people act at once, too late, or while the server crashes.
import tasks
import test_tabs { BrowserTab, css, role }
import server/scenarios { becomes_true, day, kill, move_clock, start, wait }
import ../share/dates
import ./acknowledgments
import ./answers { NewAnswer, Weight }
import ./bidders
import ./cast { add_supplier, invited }
import ./main { play }
import ./people
import ./questions
import ./scene { invite, march, new_answer, open_tender, publishing, tender_with_documents }
import ./screens { choose_bidders, dialog_text, write_answer }
import ./suppliers

test "if two buyers answer a question while its asker withdraws it, just one of them succeeds"
    with scenarios {
  set_time_limit(5m)
  play(() => {
    (s, ruth) = (open_tender(), invited("ruth").0)
    id = s.asante.contact.send(Server.questions.ask(s.id, "Why?"))
    answer = NewAnswer { ..new_answer(:material), question_ids: [id] }
    calls = [
      s.buyer.new_call(publishing(s.id, answer)),
      ruth.new_call(publishing(s.id, answer)),
      s.asante.contact.new_call(Server.questions.withdraw(s.id, id)),
    ]
    worked = simulate(only: [], () => tasks.map_index(3, i => calls[i].send().status() == 200))
    expect worked.count(it => it) == 1
    expect ruth.send(Server.answers.list(s.id)).size == if worked[2] { 0 } else { 1 }
  })
}

test "an address that's invited to three sides at once ends up on one" with scenarios {
  set_time_limit(5m)
  play(() => {
    s = open_tender()
    calls = [
      s.buyer.new_call(Server.suppliers.add_contact(s.asante.id, "Kofi", "kofi@example.com")),
      s.buyer.new_call(Server.suppliers.add_contact(s.rio.id, "Kofi", "kofi@example.com")),
      s.buyer.new_call(Server.people.invite("Kofi", "kofi@example.com", :buyer)),
    ]
    statuses = simulate(only: [], () => tasks.map_index(3, i => calls[i].send().status()))
    expect statuses.sorted() == [200, 400, 400]
  })
}

test "an answer is published once, even if the server crashes or its disk fails" with scenarios {
  set_time_limit(5m)
  play(() => {
    s = open_tender()
    move_clock(day * 7)
    publish = publishing(s.id, new_answer(:material), march(15))
    same_call = s.buyer.with_header("idempotency-key", "first-answer")
    _ = simulate(() => same_call.post_call(publish))
    expect same_call.send(publish) == 1
    kill()
    start([])
    expect s.rio.contact.send(Server.answers.list(s.id)).size == 1
    expect s.closing() == march(15)
  })
}

test "a buyer whose question was withdrawn meanwhile can still publish the answer"
    with scenarios, test_tabs {
  play(() => {
    s = open_tender()
    id = s.asante.contact.send(Server.questions.ask(s.id, "Why?"))
    tab = write_answer(s, "It's the law.", settles: id)
    tab.click("Publish to every bidder")
    s.asante.contact.send(Server.questions.withdraw(s.id, id))
    tab.click("Publish now")
    expect tab.is_visible("That question has been withdrawn.")
    expect becomes_true(5s, () => tab.is_visible("This is no longer waiting."))

    wait(1s)
    tab.click(css(".choice .written"))
    tab.click("Publish to every bidder")
    tab.click("Publish now")
    expect s.rio.contact.send(Server.answers.list(s.id)).map(it => (it.number, it.is_material))
      == [(1, false)]
    tab.visit("/publish/{s.id}?question={id}")
    expect tab.value("Answer") == ""
  })
}

test "the last minute is in time, and after it nothing changes" with scenarios, test_tabs {
  play(() => {
    s = open_tender()
    (ama, number) = (s.asante.contact, s.publish(:material))
    aside = ama.send(Server.questions.ask(s.id, "Why?"))
    s.buyer.send(Server.questions.set_aside(s.id, aside))
    move_clock(day * 9 + 13h + 59m)
    waiting = ama.send(Server.questions.ask(s.id, "When?"))

    move_clock(1m)
    for reply in [
      ama.post_call(Server.questions.ask(s.id, "How?")),
      ama.post_call(Server.questions.withdraw(s.id, waiting)),
      ama.post_call(Server.acknowledgments.add(s.id, number)),
      s.buyer.post_call(Server.questions.set_aside(s.id, waiting)),
      s.buyer.post_call(Server.questions.reopen(s.id, aside)),
      s.buyer.post_call(publishing(s.id, new_answer(:material))),
    ] {
      expect reply.contains("This tender closed on Wednesday 10 March 2027")
    }

    tab = ama.open_tab("/tenders/{s.id}/answers")
    expect tab.is_visible("Not acknowledged before the tender closed")
  })
}

test "a confirmation that's left open over midnight is shown again with the new date"
    with scenarios, test_tabs {
  play(() => {
    s = open_tender()
    move_clock(day * 3 + 13h + 55m)  // to 23:55 on Thursday
    tab = write_answer(s, "In jute bags.", :material)
    tab.click("Publish to every bidder")
    expect tab.has_text(css("dialog"), "to Thursday 11 March 2027")
    move_clock(10m)
    tab.click("Publish now")
    expect s.rio.contact.send(Server.answers.list(s.id)).size == 0

    expect tab.has_text(css("dialog"), "from Wednesday 10 March 2027 to Friday 12 March 2027")
    tab.click("Publish now")
    expect s.rio.contact.send(Server.answers.list(s.id)).size == 1 and s.closing() == march(12)
  })
}

test "an answer that's sent with any other closing date is refused" with scenarios {
  play(() => {
    s = open_tender()
    move_clock(day * 3)
    for (weight, right) in [(Weight.minor, 10), (Weight.material, 11)] {
      for date in 9..=12 {
        if date == right { continue }
        expect s.buyer.send(publishing(s.id, new_answer(weight), march(date))) fails e
          and e.code == "ask_again"
      }
    }

    expect s.buyer.send(publishing(s.id, new_answer(:material), march(11))) == 1
  })
}

type Meanwhile = nothing | midnight | material_answer

// It starts on a Tuesday, a Wednesday, a Friday, a Saturday or a Sunday.
test "whatever happens while a buyer reads, the last date that they confirm is the one they get"
    with scenarios, test_tabs {
  set_time_limit(5m)
  (days, weight, meanwhile) = (each(1, 2, 4, 5, 6), each(Weight.all), each(Meanwhile.all))
  play(() => {
    s = open_tender()
    move_clock(day * days + 13h + 55m)
    tab = write_answer(s, "In sisal.", weight)
    tab.click("Publish to every bidder")
    first = dialog_text(tab)
    match meanwhile {
      :nothing => wait(1m)
      :midnight => move_clock(10m)
      :material_answer => _ = s.publish(:material)
    }

    tab.click("Publish now")
    again = tab.texts(css("dialog p")).first()
    if again is not none { tab.click("Publish now") }
    expect s.buyer.send(Server.answers.list(s.id)).count(it => it.text == "In sisal.") == 1

    // The sentence ends with the date that will hold.
    outcome: Text = "{dates.long(s.closing())}."
    expect (again else first).contains(outcome)
    expect (again is none) == first.contains(outcome)
  })
}

// ## What the page says afterwards

// Any word of text that's unsaved, or that may be.
fn doubts(tab: BrowserTab) -> List<Text> {
  lines: List<Text> = tab.screen().lines().map(line => Text(line))
  lines.filter(line => line.contains("saved") or line.contains("had typed"))
}

test "an answer that's confirmed again after midnight isn't said to be lost"
    with scenarios, test_tabs {
  play(() => {
    s = open_tender()
    move_clock(day * 3 + 13h + 55m)  // to 23:55 on Thursday
    tab = write_answer(s, "Jute.", :material)
    tab.click("Publish to every bidder")
    move_clock(10m)
    for _ in 0..2 { tab.click("Publish now") }
    expect s.rio.contact.send(Server.answers.list(s.id)).size == 1 and s.closing() == march(12)
    expect doubts(tab) == []
  })
}

test "nor is one that another answer overtook, and its text stays if the buyer cancels"
    with scenarios, test_tabs {
  set_time_limit(5m)
  confirms = each(true, false)
  play(() => {
    s = open_tender()
    move_clock(day * 3)
    tab = write_answer(s, "Jute.")
    tab.click("Publish to every bidder")
    _ = s.publish(:material)
    tab.click("Publish now")
    expect tab.has_text(css("dialog"), "Nothing was sent")

    // This moves the test to Chromium, which has doubted a save where the simulated browser didn't.
    expect tab.bounding_box("Publish now").width > 0.0
    tab.click(css("dialog button", text: if confirms { "Publish now" } else { "Cancel" }))
    expect s.rio.contact.send(Server.answers.list(s.id)).size == if confirms { 2 } else { 1 }
    if confirms { expect doubts(tab) == [] } else { expect tab.value("Answer") == "Jute." }
  })
}

// What stops the first confirmation. The last is a refusal, and the others ask again.
type Setback = nothing | midnight | material_answer | new_match | withdrawn_question
type Reaction = confirms | goes_back | reloads

test "whatever stops an answer, its text stays until it's published, and then nothing doubts that"
    with scenarios, test_tabs {
  set_time_limit(5m)
  (setback, reaction) = (each(Setback.all), each(Reaction.all))
  play(() => {
    (s, text) = (open_tender(), "Sambirano beans qualify.")
    newcomer = add_supplier(s.buyer, "Sambirano Export")
    asked = s.asante.contact.send(Server.questions.ask(s.id, "Why?"))
    move_clock(day * 3 + 13h + 55m)
    tab = write_answer(s, text, if setback is :midnight { :material } else { :minor }, asked)
    tab.click("Publish to every bidder")
    match setback {
      :nothing => {}
      :midnight => move_clock(10m)
      :material_answer => _ = s.publish(:material)
      :new_match => invite(s.buyer, s.id, [newcomer])
      :withdrawn_question => s.asante.contact.send(Server.questions.withdraw(s.id, asked))
    }

    (decline, accept) = (css("dialog button:first-of-type"), css("dialog button:last-of-type"))
    if setback is not :nothing { tab.click(accept) }
    if setback is :withdrawn_question {
      wait(5s)
      tab.click(css(".choice .written"))
      tab.click("Publish to every bidder")
    }

    if reaction is not :confirms {
      if reaction is :goes_back { tab.click(decline) } else { tab.reload() }
      wait(5s)
      expect tab.value("Answer") == text
      expect not s.buyer.send(Server.answers.list(s.id)).any(it => it.text == text)
      tab.click("Publish to every bidder")
    }

    tab.click(accept)
    wait(5s)
    expect s.buyer.send(Server.answers.list(s.id)).count(it => it.text == text) == 1
    expect doubts(tab) == []
    tab.visit("/publish/{s.id}?question={asked}")
    expect tab.value("Answer") == "" and doubts(tab) == []
  })
}

test "nor is an invitation doubted, if it's confirmed again with a search left in its field"
    with scenarios, test_tabs {
  set_time_limit(5m)
  play(() => {
    s = open_tender()
    _ = add_supplier(s.buyer, "Sambirano Export")
    tab = s.buyer.open_tab("/tenders/{s.id}/bidders")
    tab.type("Suppliers to invite", "Sambirano")
    tab.click(role(:option, name: "Sambirano Export"))
    tab.type("Suppliers to invite", "Volta")
    tab.click("Invite")
    _ = s.publish(:minor, "Sambirano beans qualify.")
    tab.click("Send invitations")
    tab.click("Accept and send")
    wait(5s)
    expect s.buyer.send(Server.bidders.list(s.id)).size == 3 and doubts(tab) == []
  })
}

test "a buyer who goes back when asked again keeps their choice, and starts afresh"
    with scenarios, test_tabs {
  set_time_limit(5m)
  in_chromium = each(false, true)
  play(() => {
    s = tender_with_documents()
    _ = add_supplier(s.buyer, "Sambirano Export Ltd")
    tab = choose_bidders(s, s.id, ["Sambirano Export Ltd"])
    if in_chromium { expect tab.bounding_box("Send invitations").width > 0.0 }
    _ = s.publish(:minor, "Sambirano beans qualify.")
    tab.click("Send invitations")
    warning = "Answer 1 has “sambirano”, from the name of Sambirano Export Ltd"
    expect dialog_text(tab).starts_with("Nothing was sent") and dialog_text(tab).contains(warning)

    tab.click("Go back")
    expect s.buyer.send(Server.bidders.list(s.id)).size == 2
    expect tab.has_text(css("form"), "Sambirano Export Ltd")
    tab.click("Invite")
    expect tab.is_visible("Invite Sambirano Export Ltd?") and dialog_text(tab).contains(warning)
    expect not dialog_text(tab).contains("Nothing was sent")

    tab.click("Accept and send")
    wait(5s)
    expect s.buyer.send(Server.bidders.list(s.id)).size == 3 and doubts(tab) == []
  })
}
