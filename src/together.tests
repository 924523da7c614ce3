// What happens when people act at once, too late, or while the server crashes.
import tasks
import test_tabs { css }
import server/scenarios { becomes_true, day, kill, move_clock, start, wait }
import ./acknowledgments
import ./answers { NewAnswer }
import ./cast { invited }
import ./main { play }
import ./people
import ./questions
import ./scene { march, new_answer, open_tender, publishing }
import ./screens { write_answer }
import ./suppliers

test "if two buyers answer a question while its asker withdraws it, just one of them succeeds"
    with scenarios {
  set_time_limit(5m)
  play(() => {
    (s, ruth) = (open_tender(), invited("ruth").0)
    id = s.asante.contact.send(Server.questions.ask(s.id, "Why?"))
    answer = NewAnswer { ..new_answer(:material), question_ids: [id] }
    calls = [
      s.buyer.new_call(publishing(s.id, answer)),
      ruth.new_call(publishing(s.id, answer)),
      s.asante.contact.new_call(Server.questions.withdraw(s.id, id)),
    ]
    worked = simulate(only: [], () => tasks.map_index(3, i => calls[i].send().status() == 200))
    expect worked.count(it => it) == 1
    expect ruth.send(Server.answers.list(s.id)).size == if worked[2] { 0 } else { 1 }
  })
}

test "an address that's invited to three sides at once ends up on one" with scenarios {
  set_time_limit(5m)
  play(() => {
    s = open_tender()
    calls = [
      s.buyer.new_call(Server.suppliers.add_contact(s.asante.id, "Kofi", "kofi@example.com")),
      s.buyer.new_call(Server.suppliers.add_contact(s.rio.id, "Kofi", "kofi@example.com")),
      s.buyer.new_call(Server.people.invite("Kofi", "kofi@example.com", :buyer)),
    ]
    statuses = simulate(only: [], () => tasks.map_index(3, i => calls[i].send().status()))
    expect statuses.sorted() == [200, 400, 400]
  })
}

test "an answer is published once, even if the server crashes or its disk fails" with scenarios {
  set_time_limit(5m)
  play(() => {
    s = open_tender()
    move_clock(day * 7)
    publish = publishing(s.id, new_answer(:material), march(15))
    same_call = s.buyer.with_header("idempotency-key", "first-answer")
    _ = simulate(() => same_call.post_call(publish))
    expect same_call.send(publish) == 1
    kill()
    start([])
    expect s.rio.contact.send(Server.answers.list(s.id)).size == 1
    expect s.closing() == march(15)
  })
}

test "a buyer whose question was withdrawn meanwhile can still publish the answer"
    with scenarios, test_tabs {
  play(() => {
    s = open_tender()
    id = s.asante.contact.send(Server.questions.ask(s.id, "Why?"))
    tab = write_answer(s, "It's the law.", settles: id)
    tab.click("Publish to every bidder")
    s.asante.contact.send(Server.questions.withdraw(s.id, id))
    tab.click("Publish now")
    expect tab.is_visible("That question has been withdrawn.")
    expect becomes_true(5s, () => tab.is_visible("This is no longer waiting."))

    wait(1s)
    tab.click(css(".choice .written"))
    tab.click("Publish to every bidder")
    tab.click("Publish now")
    expect s.rio.contact.send(Server.answers.list(s.id)).map(it => (it.number, it.is_material))
      == [(1, false)]
    tab.visit("/publish/{s.id}?question={id}")
    expect tab.value("Answer") == ""
  })
}

test "the last minute is in time, and after it nothing changes" with scenarios, test_tabs {
  play(() => {
    s = open_tender()
    (ama, number) = (s.asante.contact, s.publish(:material))
    aside = ama.send(Server.questions.ask(s.id, "Why?"))
    s.buyer.send(Server.questions.set_aside(s.id, aside))
    move_clock(day * 9 + 13h + 59m)
    waiting = ama.send(Server.questions.ask(s.id, "When?"))

    move_clock(1m)
    for reply in [
      ama.post_call(Server.questions.ask(s.id, "How?")),
      ama.post_call(Server.questions.withdraw(s.id, waiting)),
      ama.post_call(Server.acknowledgments.add(s.id, number)),
      s.buyer.post_call(Server.questions.set_aside(s.id, waiting)),
      s.buyer.post_call(Server.questions.reopen(s.id, aside)),
      s.buyer.post_call(publishing(s.id, new_answer(:material))),
    ] {
      expect reply.contains("This tender closed on Wednesday 10 March 2027")
    }

    tab = ama.open_tab("/tenders/{s.id}/answers")
    expect tab.is_visible("Not acknowledged before the tender closed")
  })
}
