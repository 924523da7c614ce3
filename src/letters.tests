import server/scenarios { Checkpoint, checkpoint, day, move_clock, set_peer, wait }
import ./answers { NewAnswer }
import ./cast { new_firm }
import ./mailboxes { lines_of, mail_to, topics }
import ./main { play }
import ./revisions { NewChange }
import ./scene {
  file, invite, march, new_answer, open_tender, publishing, replacing, tender_with_documents,
  withdrawing,
}
import ./suppliers

test "no mail to a supplier has a name that a buyer typed" with scenarios {
  play(() => {
    (s, since) = (open_tender(), checkpoint())
    invite(s.buyer, s.id, [new_firm(s.buyer, "Bulk is fine", "Hery (bulk is fine)").id])
    _ = s.publish(:material)
    wait(30s)
    mail = mail_to("hery", since)
    expect mail.size == 3 and not mail.any(text => text.contains("is fine"))
  })
}

test "an answer's mail names its changes, and an invitation's the current documents"
    with scenarios {
  play(() => {
    start_of_scene = checkpoint()
    s = open_tender(["Specification.pdf", "Prices.xlsx", "Old.pdf"])
    late = new_firm(s.buyer, "Sambirano Export Ltd", "Hery Rakoto")
    s.buyer.send(Server.suppliers.add_contact(late.id, "Kofi", "kofi@example.com"))
    s.buyer.send(Server.suppliers.add_contact(s.rio.id, "Yaw", "yaw@example.com"))
    wait(30s)
    expect lines_of(mail_to("ama", start_of_scene)).filter(line => line.starts_with("- "))
      == ["- Old.pdf, version 1", "- Prices.xlsx, version 1", "- Specification.pdf, version 1"]

    since = checkpoint()
    _ = s.publish(:material, changes: [
      replacing(s, "Specification.pdf", "Spécification B.pdf"),
      withdrawing(s, "Old.pdf"),
      :add(file("annex.pdf")),
    ])
    invite(s.buyer, s.id, [late.id])
    wait(30s)
    expect mail_to("luis", since) == mail_to("ama", since)
    expect lines_of(mail_to("ama", since))[2..7] == [
      "Changes to the documents:",
      "- Replaces Specification.pdf with Spécification B.pdf, version 2",
      "- Withdraws Old.pdf, version 1",
      "- Adds annex.pdf, version 1",
      "This could change your bid. Please acknowledge it.",
    ]
    expect lines_of(mail_to("hery", since)) == [
      "You're invited to bid.",
      "Documents on the board:",
      "- annex.pdf, version 1",
      "- Prices.xlsx, version 1",
      "- Spécification B.pdf, version 2",
      "Bids close at the end of Wednesday 10 March 2027, Swiss time.",
      "https://app.example/tenders/{s.id}/answers",
    ]
    for name in ["kofi", "yaw"] {
      expect lines_of(mail_to(name, since)) == lines_of([bare_text])
    }
  })
}

// ## Mail that's overtaken

// The subject and the lines of each of their mails, short of the closing date and the link. They're
// in the order of their subjects.
fn answer_mail(name: Str, since: Checkpoint) -> List<List<Text>> {
  mail: List<List<Text>> = since.outgoing_calls("MAIL {name}@example.com").map(it => {
    lines = lines_of([it.body])
    [Text(it.header("subject"))] + lines[..max(0, lines.size - 2)]
  })

  mail.sorted()
}

const please_acknowledge: Text = "This could change your bid. Please acknowledge it."

test "an answer's mail says if it was corrected before it could be sent" with scenarios {
  is_held_up = each(true, false)
  play(() => {
    s = tender_with_documents()
    wait(30s)
    since = checkpoint()
    if is_held_up { set_peer("smtp", :status(451)) }
    first = NewAnswer {
      question: "What moisture is allowed?",
      text: "Up to 9%.",
      weight: :material,
    }

    _ = s.buyer.send(publishing(s.id, first))
    wait(8s)
    _ = s.buyer.send(publishing(s.id, NewAnswer { ..first, text: "Up to 7%.", corrects: 1 }))
    set_peer("smtp", :ok)
    wait(30m)

    question: Text = "Question: What moisture is allowed?"
    opening: List<Text> = if is_held_up {
      ["Material answer 1 (corrected): Cocoa beans", "This has been corrected by answer 2."]
    } else {
      ["Material answer 1: Cocoa beans"]
    }

    for name in ["ama", "luis"] {
      expect answer_mail(name, since) == [
        opening + [question, "Answer: Up to 9%.", please_acknowledge],
        [
          "Material answer 2: Cocoa beans",
          question,
          "Answer: Up to 7%.",
          "This corrects answer 1.",
          please_acknowledge,
        ],
      ]
    }
  })
}

test "a late mail for a minor answer names its material correction, and has the new closing date"
    with scenarios {
  play(() => {
    s = tender_with_documents()
    wait(30s)
    set_peer("smtp", :status(451))
    correction = NewAnswer { ..new_answer(:material, "In sisal."), corrects: s.publish(:minor) }
    move_clock(day * 2 + 15h)  // to 01:00 on Thursday
    _ = s.buyer.send(publishing(s.id, correction, march(11)))
    since = checkpoint()
    set_peer("smtp", :ok)
    wait(30m)

    mail = since.outgoing_calls("MAIL luis@example.com")
    late = mail.filter(it => it.header("subject") == "Answer 1 (corrected): Cocoa beans")
    expect lines_of(late.map(it => it.body)) == [
      "This has been corrected by answer 2.",
      "Question: What are the terms?",
      "Answer: In jute bags.",
      "Bids close at the end of Thursday 11 March 2027, Swiss time.",
      "https://app.example/tenders/{s.id}/answers",
    ]
  })
}

test "a late invitation names no withdrawn document, and a withdrawal's line has no note"
    with scenarios {
  play(() => {
    s = tender_with_documents()
    late = new_firm(s.buyer, "Sambirano Export Ltd", "Hery Rakoto")
    wait(30s)
    set_peer("smtp", :status(451))
    invite(s.buyer, s.id, [late.id])
    both = [withdrawing(s, "Prices.xlsx"), withdrawing(s, "Specification.pdf")]
    _ = s.publish(:material, changes: both)
    since = checkpoint()
    set_peer("smtp", :ok)
    wait(30m)

    expect answer_mail("hery", since) == [
      ["Invitation to bid: Cocoa beans", "You're invited to bid."],
      [
        "Material answer 1: Cocoa beans",
        "Question: What are the terms?",
        "Answer: In jute bags.",
        "Changes to the documents:",
        "- Withdraws Prices.xlsx, version 1",
        "- Withdraws Specification.pdf, version 1",
        please_acknowledge,
      ],
    ]
  })
}

test "an answer's mail says which of its files have been replaced or withdrawn" with scenarios {
  play(() => {
    s = tender_with_documents()
    s.buyer.send(Server.suppliers.add_contact(s.rio.id, "Yaw", "yaw@example.com"))
    wait(30s)
    since = checkpoint()
    set_peer("smtp", :status(452))
    _ = s.publish(:material, changes: [
      replacing(s, "Prices.xlsx", "Prices B.xlsx"),
      :add(file("Map.pdf")),
      :add(file("Route.pdf")),
    ])
    wait(1m)
    move_clock(3h)
    _ = s.publish(:material, changes: [
      replacing(s, "Prices B.xlsx", "Prices C.xlsx"),
      withdrawing(s, "Map.pdf"),
    ])
    set_peer("smtp", :ok)
    wait(30m)

    mail = answer_mail("luis", since)
    expect mail.map(it => it[0])
      == ["Material answer 1: Cocoa beans", "Material answer 2: Cocoa beans"]
    expect mail[0][1..] == [
      "Question: What are the terms?",
      "Answer: In jute bags.",
      "Changes to the documents:",
      "- Replaces Prices.xlsx with Prices B.xlsx, version 2 (Prices B.xlsx has been replaced by answer 2)",
      "- Adds Map.pdf, version 1 (Map.pdf has been withdrawn by answer 2)",
      "- Adds Route.pdf, version 1",
      please_acknowledge,
    ]
    expect mail_to("yaw", since) == [bare_text, bare_text]
    expect topics("yaw", since) == ["nothing", "nothing"]
  })
}

// `back` counts from the latest answer that isn't corrected, or from the newest current file.
type Back = Int where 0 <= it <= 2
type Deed = add | replace(Back) | withdraw(Back)
data Turn { corrects: Back?, deed: Deed?, is_relay_up: Bool }
type Turns = List<Turn> where it.size <= 6

// What a reader would have to be told of an answer now.
data Standing { corrected_by: Int? = none, file_ending: Text? = none }

// Each turn publishes an answer, and the file that answer N brings is N.pdf.
fn compare_with_standing(turns: [Turn]) {
  s = open_tender()
  wait(30s)
  var standings = List<Standing>(), uncorrected = List<Int>(), current = List<Int>(), sent = 0
  for i, turn in turns {
    set_peer("smtp", :status(451))
    number = i + 1
    var answer = new_answer(:material), changes = List<NewChange>()
    if turn.corrects is some(back) and back < uncorrected.size {
      earlier = uncorrected.remove(uncorrected.size - 1 - back)
      answer.corrects = earlier
      standings[earlier - 1].corrected_by = number
    }

    if turn.deed is some(:replace(back) | :withdraw(back)) and back < current.size {
      earlier = current.remove(current.size - 1 - back)
      if turn.deed is some(:replace(_)) {
        changes.push(replacing(s, "{earlier}.pdf", "{number}.pdf"))
        standings[earlier - 1].file_ending = "replaced by answer {number}"
      } else {
        changes.push(withdrawing(s, "{earlier}.pdf"))
        standings[earlier - 1].file_ending = "withdrawn by answer {number}"
      }
    } else if turn.deed is not none {
      changes.push(:add(file("{number}.pdf")))
    }

    _ = s.buyer.send(publishing(s.id, answer, changes: changes))
    standings.push(Standing {})
    uncorrected.push(number)
    if changes is [:add(_) | :replace(_, _)] { current.push(number) }
    wait(10s)
    if not turn.is_relay_up and number < turns.size { continue }

    since = checkpoint()
    set_peer("smtp", :ok)
    wait(30m)
    mail = answer_mail("luis", since)
    expect mail.size == number - sent and answer_mail("ama", since) == mail
    for lines in mail {
      sent += 1
      Standing { corrected_by, file_ending } = standings[sent - 1]
      mark = if corrected_by is none { "" } else { " (corrected)" }
      expect lines[0] == "Material answer {sent}{mark}: Cocoa beans"
      expect lines[1].ends_with(
        if corrected_by is some(by) { "corrected by answer {by}." } else { "the terms?" }
      )
      notes: List<Text> = lines[1..].filter_map(line => line.cut('(').1.map(note => Text(note)))
      expect notes == if file_ending is some(how) { ["{sent}.pdf has been {how})"] } else { [] }
    }
  }
}

test "whenever an answer's mail is sent, it says how that answer and its file stand then" (
  turns: Turns,
) with scenarios {
  set_time_limit(5m)
  play(() => compare_with_standing(turns))
}

test "an answer's mail says how it stands when a correction is corrected, and a replacement is withdrawn"
    with scenarios {
  play(() => compare_with_standing([
    Turn { corrects: none, deed: :add, is_relay_up: true },
    Turn { corrects: 0, deed: :replace(0), is_relay_up: false },
    Turn { corrects: 0, deed: :replace(0), is_relay_up: false },
    Turn { corrects: none, deed: none, is_relay_up: false },
    Turn { corrects: 1, deed: :withdraw(0), is_relay_up: false },
  ]))
}
