import tasks
import test_tabs { open_tab }
import server/scenarios {
  Behavior, Checkpoint, PeerResponse, anonymous, checkpoint, day, kill, move_clock, set_peer,
  set_peer_behavior, start, wait,
}
import ./answers { NewAnswer }
import ./cast { invited, mailed_code, new_contact, new_firm, set_disabled }
import ./main { play }
import ./people
import ./questions
import ./reset
import ./revisions { NewChange }
import ./scene {
  Scene, file, invite, march, new_answer, new_draft, open_tender, publishing, replacing,
  tender_with_documents, withdrawing,
}
import ./suppliers

fn mail_to(name: Str, since: Checkpoint) -> List<Text> {
  since.outgoing_calls("MAIL {name}@example.com").map(call => call.body)
}

test "every contact of every bidder is mailed the same answer, and nobody else is" with scenarios {
  play(() => {
    s = open_tender()
    _ = new_contact(s.buyer, s.asante.id, "Kofi Mensah")
    _ = new_contact(s.buyer, s.asante.id, "Yaw Boateng")
    _ = new_firm(s.buyer, "Sambirano", "Hery Rakoto")
    yaw = s.buyer.send(Server.suppliers.list())[0].contacts[2].id
    s.buyer.send(Server.people.set_disabled(yaw, true))
    move_clock(day * 3)

    since = checkpoint()
    _ = s.publish(:material)
    wait(30s)
    expect mail_to("ama", since)
        .flat_map(text => text.lines().filter(line => not line.is_blank()).map(line => Text(line)))
      == [
        "Question: What are the terms?",
        "Answer: In jute bags.",
        "This could change your bid. Please acknowledge it.",
        "Bids close at the end of Thursday 11 March 2027, Swiss time.",
        "https://app.example/tenders/{s.id}/answers",
      ]
    for name in ["kofi", "luis"] { expect mail_to(name, since) == mail_to("ama", since) }
    expect since.outgoing_calls("MAIL").size == 3
  })
}

test "suppliers hear of their invitation, and only buyers hear of a question" with scenarios {
  play(() => {
    since = checkpoint()
    s = open_tender()
    wait(30s)
    expect mail_to("luis", since).count(text => text.contains("invited to bid")) == 1

    asking = checkpoint()
    _ = s.asante.contact.send(Server.questions.ask(s.id, "May we ship from Tema?"))
    wait(30s)
    expect mail_to("admin", asking).size == 1 and asking.outgoing_calls("MAIL").size == 1
  })
}

test "no mail to a supplier has a name that a buyer typed" with scenarios {
  play(() => {
    (s, since) = (open_tender(), checkpoint())
    invite(s.buyer, s.id, [new_firm(s.buyer, "Bulk is fine", "Hery (bulk is fine)").id])
    _ = s.publish(:material)
    wait(30s)
    mail = mail_to("hery", since)
    expect mail.size == 3 and not mail.any(text => text.contains("is fine"))
  })
}

test "an answer's mail outlasts a relay that's down, and a crash" with scenarios {
  play(() => {
    s = open_tender()
    wait(30s)
    set_peer("smtp", :down)
    _ = s.publish(:material)
    wait(5s)
    kill()
    set_peer("smtp", :ok)
    since = checkpoint()
    start([])
    wait(5m)
    for name in ["ama", "luis"] { expect mail_to(name, since).size == 1 }
  })
}

test "a supplier whose mailbox was full still gets a material answer" with scenarios {
  play(() => {
    s = open_tender()
    wait(30s)
    set_peer("smtp", :status(552))
    _ = s.publish(:material)
    wait(1m)
    set_peer("smtp", :ok)
    since = checkpoint()
    wait(30m)
    for name in ["ama", "luis"] { expect mail_to(name, since).size == 1 }
  })
}

// A relay's code doesn't say whether the trouble will pass, so this has each kind of code.
test "however the relay fails for two days, all the news is mailed afterwards" with scenarios {
  set_time_limit(5m)
  trouble: PeerResponse = each(
    :down,
    :drop,
    :status(421),
    :status(450),
    :status(452),
    :status(535),
    :status(550),
    :status(552),
    :status(553),
    :status(554),
  )
  play(() => {
    s = open_tender()
    other = new_draft(s.buyer, "Butter", march(31))
    wait(30s)
    set_peer("smtp", trouble)
    invite(s.buyer, other, [s.rio.id])
    _ = s.asante.contact.send(Server.questions.ask(s.id, "Why?"))
    _ = s.publish(:material)
    wait(1m)
    move_clock(day * 2)
    wait(15m)

    set_peer("smtp", :ok)
    since = checkpoint()
    wait(30m)
    expect ["admin", "ama", "luis"].map(name => mail_to(name, since).size) == [1, 1, 2]
  })
}

test "a dead address doesn't hold up the others, and is left alone after three days"
    with scenarios {
  play(() => {
    s = open_tender()
    wait(30s)
    set_peer_behavior("smtp", Behavior { response: :status(550), path: "ama@example.com" })
    for _ in 0..20 { _ = s.publish(:minor) }
    wait(20m)
    since = checkpoint()
    _ = s.publish(:material)
    wait(10s)
    expect mail_to("luis", since).size == 1 and mail_to("ama", since).is_empty()

    move_clock(day * 3)
    wait(30m)
    set_peer("smtp", :ok)
    later = checkpoint()
    wait(30m)
    expect later.outgoing_calls("MAIL").is_empty()
  })
}

// ## Who hears for a supplier

test "a mistyped address isn't mailed an answer" with scenarios {
  play(() => {
    s = open_tender()
    s.buyer.send(Server.suppliers.add_contact(s.asante.id, "Kofi Mensah", "kofi@exmaple.com"))
    wait(30s)
    move_clock(day * 8)
    since = checkpoint()
    _ = s.publish(:material)
    wait(30s)
    expect since.outgoing_calls("MAIL kofi@exmaple.com").map(it => it.contains("jute")) == [false]
  })
}

test "a contact who was disabled during a material answer is mailed the new date" with scenarios {
  play(() => {
    s = open_tender()
    set_disabled(s.buyer, "luis", true)
    move_clock(day * 3)
    _ = s.publish(:material)
    wait(30s)
    since = checkpoint()
    set_disabled(s.buyer, "luis", false)
    wait(30s)
    expect mail_to("luis", since).map(it => it.contains("Thursday 11 March 2027")) == [true]
  })
}

// Which tender each of their mails is about, going by its subject and its text. One that has none
// of a tender's contents is "nothing", and a link to choose a password is left out.
fn topics(name: Str, since: Checkpoint) -> List<Text> {
  news = since.outgoing_calls("MAIL {name}@example.com").filter(it => not it.contains("/reset#"))
  topics: List<Text> = news.map(mail => {
    words: Text = "{mail.header("subject")} {mail.body}"
    telling: [Str] = ["Cocoa beans", "Butter", "jute", "terms", "March", "2027", "/tenders/"]
    Text(telling.first_where(it => words.contains(it)) else "nothing")
  })

  topics.sorted()
}

fn reset_password(name: Str) {
  since = checkpoint()
  anonymous().send(Server.reset.send_link("{name}@example.com"))
  anonymous().send(Server.reset.set_password(mailed_code(name, since), "another-password"))
}

fn catch_up_mail(s: Scene) -> Text {
  """
    You're invited to bid for Cocoa beans. It has 1 answer so far.

    Bids close at the end of Thursday 11 March 2027, Swiss time.

    https://app.example/tenders/{s.id}/answers

    """
}

test "a contact only hears that there's news until they join, and then catches up once"
    with scenarios, test_tabs {
  play(() => {
    (s, added) = (open_tender(), checkpoint())
    s.buyer.send(Server.suppliers.add_contact(s.asante.id, "Kofi Mensah", "kofi@example.com"))
    code = mailed_code("kofi", added)
    move_clock(day * 3)
    thursday = checkpoint()
    _ = s.publish(:material)
    wait(30s)
    expect mail_to("ama", thursday).map(it => it.contains("Answer: In jute bags.")) == [true]
    expect topics("kofi", thursday) == ["nothing"]
    expect mail_to("kofi", thursday) == [
      "There's news for you. To read it, accept your invitation, or ask the buyer for a new link.\n",
    ]

    move_clock(day)
    friday = checkpoint()

    tab = open_tab("/reset#{code}")
    tab.type("Password", "a-password")
    tab.set_network(each(:ok, :lost_reply(1)))
    tab.click("Set password")
    wait(30s)
    expect mail_to("kofi", friday) == [catch_up_mail(s)]

    later = checkpoint()
    reset_password("kofi")
    wait(30s)
    expect topics("kofi", later) == []
  })
}

test "a contact who is enabled again catches up on their company's open tenders" with scenarios {
  play(() => {
    s = open_tender()
    invite(s.buyer, new_draft(s.buyer, "Sugar", march(4)), [s.rio.id])
    invite(s.buyer, new_draft(s.buyer, "Butter", march(31)), [s.asante.id])
    set_disabled(s.buyer, "luis", true)
    move_clock(day * 3)
    _ = s.publish(:material)
    wait(30s)
    move_clock(day)

    friday = checkpoint()
    for _ in 0..2 {
      set_disabled(s.buyer, "luis", false)
      wait(30s)
      expect mail_to("luis", friday) == [catch_up_mail(s)]
    }

    expect friday.outgoing_calls("MAIL").size == 1
  })
}

test "catching up outlasts a refusal and a crash, and says how the tender stands when it's sent"
    with scenarios {
  play(() => {
    (s, added) = (open_tender(), checkpoint())
    s.buyer.send(Server.suppliers.add_contact(s.asante.id, "Kofi Mensah", "kofi@example.com"))
    code = mailed_code("kofi", added)
    set_disabled(s.buyer, "luis", true)
    wait(30s)
    set_peer("smtp", :status(552))
    anonymous().send(Server.reset.set_password(code, "a-password"))
    set_disabled(s.buyer, "luis", false)
    wait(1m)
    move_clock(day * 2 + 15h)
    _ = s.publish(:material)
    kill()

    set_peer("smtp", :ok)
    since = checkpoint()
    start([])
    wait(30m)
    for name in ["kofi", "luis"] {
      expect mail_to(name, since).count(text => text == catch_up_mail(s)) == 1
    }
  })
}

test "a contact who is enabled by two buyers at once catches up once" with scenarios {
  set_time_limit(5m)
  play(() => {
    s = open_tender()
    set_disabled(s.buyer, "luis", true)
    wait(30s)
    luis = s.buyer.send(Server.suppliers.list())[1].contacts[0].id
    buyers = [s.buyer, invited("ruth").0]
    since = checkpoint()
    enabling = Server.people.set_disabled(luis, false)
    _ = simulate(only: [], () => tasks.map_index(2, i => buyers[i].post_call(enabling).status()))
    wait(30s)
    expect topics("luis", since) == ["Cocoa beans"]
  })
}

type Step = join | disable | enable | reset | answer | invite_to_butter | skip_three_days
type Steps = List<Step> where it.size <= 12

// Kofi is added for Asante. Butter closes on 5 March, and Asante isn't invited to it yet.
test "a contact is mailed what they may know, whatever happens to their account" (steps: Steps)
    with scenarios {
  set_time_limit(5m)
  play(() => {
    s = open_tender()
    butter = new_draft(s.buyer, "Butter", march(5))
    invite(s.buyer, butter, [s.rio.id])
    s.buyer.send(Server.suppliers.add_contact(s.asante.id, "Kofi", "kofi@example.com"))
    wait(30s)

    var has_joined = false, is_disabled = false, bids_for_butter = false, today = 1
    for step in steps {
      var open = List<Text>(), news = List<Text>()
      if bids_for_butter and today <= 5 { open.push("Butter") }
      if today <= 10 { open.push("Cocoa beans") }

      since = checkpoint()
      match step {
        :join if not has_joined and not is_disabled => {
          _ = new_contact(s.buyer, s.asante.id, "Kofi")
          (has_joined, news) = (true, open)
        }
        :disable | :enable => {
          set_disabled(s.buyer, "kofi", step is :disable)
          if is_disabled { news = open }
          is_disabled = step is :disable
        }
        :reset if has_joined and not is_disabled => {
          move_clock(10m)
          reset_password("kofi")
        }
        :answer if today <= 10 => {
          _ = s.publish(:minor)
          news = ["Cocoa beans"]
        }
        :invite_to_butter if today <= 5 and not bids_for_butter => {
          invite(s.buyer, butter, [s.asante.id])
          (bids_for_butter, news) = (true, ["Butter"])
        }
        :skip_three_days if today <= 10 => {
          move_clock(day * 3)
          today += 3
        }
        else => continue
      }

      wait(30s)
      told: List<Text> = news.map(title => if has_joined { title } else { "nothing" })
      expect topics("kofi", since) == if is_disabled { [] } else { told }
    }
  })
}

test "a buyer who hasn't joined isn't told which tender a question is about" with scenarios {
  play(() => {
    (s, since) = (open_tender(), checkpoint())
    s.buyer.send(Server.people.invite("Ruth", "ruth@example.com", :buyer))
    _ = s.asante.contact.send(Server.questions.ask(s.id, "Why?"))
    wait(30s)
    expect topics("ruth", since) == ["nothing"] and topics("admin", since) == ["Cocoa beans"]
  })
}

fn lines_of(mail: [Text]) -> List<Text> {
  mail.flat_map(text => text.lines().filter(line => not line.is_blank()).map(line => Text(line)))
}

test "an answer's mail names its changes, and an invitation's the current documents"
    with scenarios {
  play(() => {
    start_of_scene = checkpoint()
    s = open_tender(["Specification.pdf", "Prices.xlsx", "Old.pdf"])
    late = new_firm(s.buyer, "Sambirano Export Ltd", "Hery Rakoto")
    s.buyer.send(Server.suppliers.add_contact(late.id, "Kofi", "kofi@example.com"))
    s.buyer.send(Server.suppliers.add_contact(s.rio.id, "Yaw", "yaw@example.com"))
    wait(30s)
    expect lines_of(mail_to("ama", start_of_scene)).filter(line => line.starts_with("- "))
      == ["- Old.pdf, version 1", "- Prices.xlsx, version 1", "- Specification.pdf, version 1"]

    since = checkpoint()
    _ = s.publish(:material, changes: [
      replacing(s, "Specification.pdf", "Spécification B.pdf"),
      withdrawing(s, "Old.pdf"),
      :add(file("annex.pdf")),
    ])
    invite(s.buyer, s.id, [late.id])
    wait(30s)
    expect mail_to("luis", since) == mail_to("ama", since)
    expect lines_of(mail_to("ama", since))[2..7] == [
      "Changes to the documents:",
      "- Replaces Specification.pdf with Spécification B.pdf, version 2",
      "- Withdraws Old.pdf, version 1",
      "- Adds annex.pdf, version 1",
      "This could change your bid. Please acknowledge it.",
    ]
    expect lines_of(mail_to("hery", since)) == [
      "You're invited to bid.",
      "Documents on the board:",
      "- annex.pdf, version 1",
      "- Prices.xlsx, version 1",
      "- Spécification B.pdf, version 2",
      "Bids close at the end of Wednesday 10 March 2027, Swiss time.",
      "https://app.example/tenders/{s.id}/answers",
    ]
    for name in ["kofi", "yaw"] {
      expect lines_of(mail_to(name, since)) == lines_of([bare_text])
    }
  })
}

// ## Mail that's overtaken

// The subject and the lines of each of their mails, short of the closing date and the link. They're
// in the order of their subjects.
fn answer_mail(name: Str, since: Checkpoint) -> List<List<Text>> {
  mail: List<List<Text>> = since.outgoing_calls("MAIL {name}@example.com").map(it => {
    lines = lines_of([it.body])
    [Text(it.header("subject"))] + lines[..max(0, lines.size - 2)]
  })

  mail.sorted()
}

const please_acknowledge: Text = "This could change your bid. Please acknowledge it."

test "an answer's mail says if it was corrected before it could be sent" with scenarios {
  is_held_up = each(true, false)
  play(() => {
    s = tender_with_documents()
    wait(30s)
    since = checkpoint()
    if is_held_up { set_peer("smtp", :status(451)) }
    first = NewAnswer {
      question: "What moisture is allowed?",
      text: "Up to 9%.",
      weight: :material,
    }

    _ = s.buyer.send(publishing(s.id, first))
    wait(8s)
    _ = s.buyer.send(publishing(s.id, NewAnswer { ..first, text: "Up to 7%.", corrects: 1 }))
    set_peer("smtp", :ok)
    wait(30m)

    question: Text = "Question: What moisture is allowed?"
    opening: List<Text> = if is_held_up {
      ["Material answer 1 (corrected): Cocoa beans", "This has been corrected by answer 2."]
    } else {
      ["Material answer 1: Cocoa beans"]
    }

    for name in ["ama", "luis"] {
      expect answer_mail(name, since) == [
        opening + [question, "Answer: Up to 9%.", please_acknowledge],
        [
          "Material answer 2: Cocoa beans",
          question,
          "Answer: Up to 7%.",
          "This corrects answer 1.",
          please_acknowledge,
        ],
      ]
    }
  })
}

test "a late mail for a minor answer names its material correction, and has the new closing date"
    with scenarios {
  play(() => {
    s = tender_with_documents()
    wait(30s)
    set_peer("smtp", :status(451))
    correction = NewAnswer { ..new_answer(:material, "In sisal."), corrects: s.publish(:minor) }
    move_clock(day * 2 + 15h)  // to 01:00 on Thursday
    _ = s.buyer.send(publishing(s.id, correction, march(11)))
    since = checkpoint()
    set_peer("smtp", :ok)
    wait(30m)

    mail = since.outgoing_calls("MAIL luis@example.com")
    late = mail.filter(it => it.header("subject") == "Answer 1 (corrected): Cocoa beans")
    expect lines_of(late.map(it => it.body)) == [
      "This has been corrected by answer 2.",
      "Question: What are the terms?",
      "Answer: In jute bags.",
      "Bids close at the end of Thursday 11 March 2027, Swiss time.",
      "https://app.example/tenders/{s.id}/answers",
    ]
  })
}

test "a late invitation names no withdrawn document, and a withdrawal's line has no note"
    with scenarios {
  play(() => {
    s = tender_with_documents()
    late = new_firm(s.buyer, "Sambirano Export Ltd", "Hery Rakoto")
    wait(30s)
    set_peer("smtp", :status(451))
    invite(s.buyer, s.id, [late.id])
    both = [withdrawing(s, "Prices.xlsx"), withdrawing(s, "Specification.pdf")]
    _ = s.publish(:material, changes: both)
    since = checkpoint()
    set_peer("smtp", :ok)
    wait(30m)

    expect answer_mail("hery", since) == [
      ["Invitation to bid: Cocoa beans", "You're invited to bid."],
      [
        "Material answer 1: Cocoa beans",
        "Question: What are the terms?",
        "Answer: In jute bags.",
        "Changes to the documents:",
        "- Withdraws Prices.xlsx, version 1",
        "- Withdraws Specification.pdf, version 1",
        please_acknowledge,
      ],
    ]
  })
}

test "an answer's mail says which of its files have been replaced or withdrawn" with scenarios {
  play(() => {
    s = tender_with_documents()
    s.buyer.send(Server.suppliers.add_contact(s.rio.id, "Yaw", "yaw@example.com"))
    wait(30s)
    since = checkpoint()
    set_peer("smtp", :status(452))
    _ = s.publish(:material, changes: [
      replacing(s, "Prices.xlsx", "Prices B.xlsx"),
      :add(file("Map.pdf")),
      :add(file("Route.pdf")),
    ])
    wait(1m)
    move_clock(3h)
    _ = s.publish(:material, changes: [
      replacing(s, "Prices B.xlsx", "Prices C.xlsx"),
      withdrawing(s, "Map.pdf"),
    ])
    set_peer("smtp", :ok)
    wait(30m)

    mail = answer_mail("luis", since)
    expect mail.map(it => it[0])
      == ["Material answer 1: Cocoa beans", "Material answer 2: Cocoa beans"]
    expect mail[0][1..] == [
      "Question: What are the terms?",
      "Answer: In jute bags.",
      "Changes to the documents:",
      "- Replaces Prices.xlsx with Prices B.xlsx, version 2 (Prices B.xlsx has been replaced by answer 2)",
      "- Adds Map.pdf, version 1 (Map.pdf has been withdrawn by answer 2)",
      "- Adds Route.pdf, version 1",
      please_acknowledge,
    ]
    expect mail_to("yaw", since) == [bare_text, bare_text]
    expect topics("yaw", since) == ["nothing", "nothing"]
  })
}

// `back` counts from the latest answer that isn't corrected, or from the newest current file.
type Back = Int where 0 <= it <= 2
type Deed = add | replace(Back) | withdraw(Back)
data Turn { corrects: Back?, deed: Deed?, is_relay_up: Bool }
type Turns = List<Turn> where it.size <= 6

// What a reader would have to be told of an answer now.
data Standing { corrected_by: Int? = none, file_ending: Text? = none }

// Each turn publishes an answer, and the file that answer N brings is N.pdf.
fn compare_with_standing(turns: [Turn]) {
  s = open_tender()
  wait(30s)
  var standings = List<Standing>(), uncorrected = List<Int>(), current = List<Int>(), sent = 0
  for i, turn in turns {
    set_peer("smtp", :status(451))
    number = i + 1
    var answer = new_answer(:material), changes = List<NewChange>()
    if turn.corrects is some(back) and back < uncorrected.size {
      earlier = uncorrected.remove(uncorrected.size - 1 - back)
      answer.corrects = earlier
      standings[earlier - 1].corrected_by = number
    }

    if turn.deed is some(:replace(back) | :withdraw(back)) and back < current.size {
      earlier = current.remove(current.size - 1 - back)
      if turn.deed is some(:replace(_)) {
        changes.push(replacing(s, "{earlier}.pdf", "{number}.pdf"))
        standings[earlier - 1].file_ending = "replaced by answer {number}"
      } else {
        changes.push(withdrawing(s, "{earlier}.pdf"))
        standings[earlier - 1].file_ending = "withdrawn by answer {number}"
      }
    } else if turn.deed is not none {
      changes.push(:add(file("{number}.pdf")))
    }

    _ = s.buyer.send(publishing(s.id, answer, changes: changes))
    standings.push(Standing {})
    uncorrected.push(number)
    if changes is [:add(_) | :replace(_, _)] { current.push(number) }
    wait(10s)
    if not turn.is_relay_up and number < turns.size { continue }

    since = checkpoint()
    set_peer("smtp", :ok)
    wait(30m)
    mail = answer_mail("luis", since)
    expect mail.size == number - sent and answer_mail("ama", since) == mail
    for lines in mail {
      sent += 1
      Standing { corrected_by, file_ending } = standings[sent - 1]
      mark = if corrected_by is none { "" } else { " (corrected)" }
      expect lines[0] == "Material answer {sent}{mark}: Cocoa beans"
      expect lines[1].ends_with(
        if corrected_by is some(by) { "corrected by answer {by}." } else { "the terms?" }
      )
      notes: List<Text> = lines[1..].filter_map(line => line.cut('(').1.map(note => Text(note)))
      expect notes == if file_ending is some(how) { ["{sent}.pdf has been {how})"] } else { [] }
    }
  }
}

test "whenever an answer's mail is sent, it says how that answer and its file stand then" (
  turns: Turns,
) with scenarios {
  set_time_limit(5m)
  play(() => compare_with_standing(turns))
}

test "that holds when a correction is corrected, and a replacement is withdrawn" with scenarios {
  play(() => compare_with_standing([
    Turn { corrects: none, deed: :add, is_relay_up: true },
    Turn { corrects: 0, deed: :replace(0), is_relay_up: false },
    Turn { corrects: 0, deed: :replace(0), is_relay_up: false },
    Turn { corrects: none, deed: none, is_relay_up: false },
    Turn { corrects: 1, deed: :withdraw(0), is_relay_up: false },
  ]))
}
