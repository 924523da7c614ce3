import server/scenarios {
  Behavior, PeerResponse, anonymous, checkpoint, day, kill, move_clock, set_peer, set_peer_behavior,
  start, wait,
}
import ./cast { mailed_code, set_disabled }
import ./mailboxes { catch_up_mail, mail_to }
import ./main { play }
import ./questions
import ./reset
import ./scene { invite, march, new_draft, open_tender }
import ./suppliers

test "an answer's mail outlasts a relay that's down, and a crash" with scenarios {
  play(() => {
    s = open_tender()
    wait(30s)
    set_peer("smtp", :down)
    _ = s.publish(:material)
    wait(5s)
    kill()
    set_peer("smtp", :ok)
    since = checkpoint()
    start([])
    wait(5m)
    for name in ["ama", "luis"] { expect mail_to(name, since).size == 1 }
  })
}

test "a supplier whose mailbox was full still gets a material answer" with scenarios {
  play(() => {
    s = open_tender()
    wait(30s)
    set_peer("smtp", :status(552))
    _ = s.publish(:material)
    wait(1m)
    set_peer("smtp", :ok)
    since = checkpoint()
    wait(30m)
    for name in ["ama", "luis"] { expect mail_to(name, since).size == 1 }
  })
}

// A relay's code doesn't say whether the trouble will pass, so this has each kind of code.
test "however the relay fails for two days, all the news is mailed afterwards" with scenarios {
  set_time_limit(5m)
  trouble: PeerResponse = each(
    :down,
    :drop,
    :status(421),
    :status(450),
    :status(452),
    :status(535),
    :status(550),
    :status(552),
    :status(553),
    :status(554),
  )
  play(() => {
    s = open_tender()
    other = new_draft(s.buyer, "Butter", march(31))
    wait(30s)
    set_peer("smtp", trouble)
    invite(s.buyer, other, [s.rio.id])
    _ = s.asante.contact.send(Server.questions.ask(s.id, "Why?"))
    _ = s.publish(:material)
    wait(1m)
    move_clock(day * 2)
    wait(15m)

    set_peer("smtp", :ok)
    since = checkpoint()
    wait(30m)
    expect ["admin", "ama", "luis"].map(name => mail_to(name, since).size) == [1, 1, 2]
  })
}

test "a dead address doesn't hold up the others, and is left alone after three days"
    with scenarios {
  play(() => {
    s = open_tender()
    wait(30s)
    set_peer_behavior("smtp", Behavior { response: :status(550), path: "ama@example.com" })
    for _ in 0..20 { _ = s.publish(:minor) }
    wait(20m)
    since = checkpoint()
    _ = s.publish(:material)
    wait(10s)
    expect mail_to("luis", since).size == 1 and mail_to("ama", since).is_empty()

    move_clock(day * 3)
    wait(30m)
    set_peer("smtp", :ok)
    later = checkpoint()
    wait(30m)
    expect later.outgoing_calls("MAIL").is_empty()
  })
}

test "catching up outlasts a refusal and a crash, and says how the tender stands when it's sent"
    with scenarios {
  play(() => {
    (s, added) = (open_tender(), checkpoint())
    s.buyer.send(Server.suppliers.add_contact(s.asante.id, "Kofi Mensah", "kofi@example.com"))
    code = mailed_code("kofi", added)
    set_disabled(s.buyer, "luis", true)
    wait(30s)
    set_peer("smtp", :status(552))
    anonymous().send(Server.reset.set_password(code, "a-password"))
    set_disabled(s.buyer, "luis", false)
    wait(1m)
    move_clock(day * 2 + 15h)
    _ = s.publish(:material)
    kill()

    set_peer("smtp", :ok)
    since = checkpoint()
    start([])
    wait(30m)
    for name in ["kofi", "luis"] {
      expect mail_to(name, since).count(text => text == catch_up_mail(s)) == 1
    }
  })
}
