import calls { Edit }
import tasks
import test_tabs { css, role }
import server/scenarios { day, move_clock }
import ./cast { add_supplier }
import ./main { play }
import ./scene { add_to_draft, id_of, march, new_draft, open_tender }

test "inviting suppliers opens a draft, and warns of one who can't sign in"
    with scenarios, test_tabs {
  play(() => {
    s = open_tender()
    _ = add_supplier(s.buyer, "Sambirano")
    tab = s.buyer.open_tab("/tenders/{new_draft(s.buyer, "Butter", march(9))}/bidders")
    for (typed, name) in [("samb", "Sambirano"), ("rio", "Río Verde S.A.")] {
      tab.type("Suppliers to invite", typed)
      tab.click(role(:option, name: name))
    }

    tab.click("Invite")
    tab.click("Send invitations")
    expect tab.is_visible("Open") and not tab.is_visible("Edit draft")
    expect tab.texts(css("tbody tr > :first-child")) == ["Río Verde S.A.", "Sambirano"]
    expect tab.texts(css(".alert")) == ["Nobody at Sambirano can sign in yet. See its contacts"]
  })
}

test "nobody is invited to terms that a colleague has just changed" with scenarios {
  play(() => {
    s = open_tender()
    id = new_draft(s.buyer, "Butter", march(9))
    seen = s.buyer.send(Server.tenders.overview(id)).terms
    _ = s.buyer.send(Server.tenders.update(id, Edit.of(seen, Terms { ..seen, title: "Sugar" })))
    expect s.buyer.send(Server.bidders.invite(id, Seen.of(seen), [], [], [s.rio.id])) fails e
      and e.code == "changed_elsewhere"
  })
}

test "nobody is invited twice, or after the closing date" with scenarios {
  play(() => {
    s = open_tender()
    scene.invite(s.buyer, s.id, [s.rio.id, s.rio.id])
    expect s.buyer.send(Server.bidders.list(s.id)).size == 2

    draft = new_draft(s.buyer, "Butter", march(9))
    move_clock(day * 10)
    expect scene.invite(s.buyer, s.id, [s.rio.id]) fails e and e.message.contains("closed on")
    expect scene.invite(s.buyer, draft, [s.rio.id]) fails e and e.message.contains("has passed")
  })
}

test "an invitation that's sent with any other documents is refused" with scenarios {
  play(() => {
    s = open_tender()
    id = new_draft(s.buyer, "Butter", march(9))
    for name in ["A", "B", "C"] { add_to_draft(s.buyer, id, name) }
    (a, b, c) = (id_of(s.buyer, id, "A"), id_of(s.buyer, id, "B"), id_of(s.buyer, id, "C"))
    s.buyer.send(Server.documents.remove(id, c))
    seen = Seen.of(s.buyer.send(Server.tenders.overview(id)).terms)
    others: List<List<Text>> = [[], [a], [a, a], [a, c], [a, b, c]]
    for ids in others {
      expect s.buyer.send(Server.bidders.invite(id, seen, [], ids, [s.rio.id])) fails e
        and e.code == "ask_again"
    }

    // If both come at once, either the invitation is in time or the removal is.
    both = [
      s.buyer.new_call(Server.bidders.invite(id, seen, [], [b, a], [s.rio.id])),
      s.buyer.new_call(Server.documents.remove(id, a)),
    ]
    statuses = simulate(only: [], () => tasks.map_index(2, i => both[i].send().status()))
    expect statuses.sorted() == [200, 400]
  })
}
