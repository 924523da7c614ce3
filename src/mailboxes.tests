// Reads the mail that someone has been sent in a scene.
import server/scenarios { Checkpoint }
import ./scene { Scene }

pub fn mail_to(name: Str, since: Checkpoint) -> List<Text> {
  since.outgoing_calls("MAIL {name}@example.com").map(call => call.body)
}

pub fn lines_of(mail: [Text]) -> List<Text> {
  mail.flat_map(text => text.lines().filter(line => not line.is_blank()).map(line => Text(line)))
}

// Which tender each of their mails is about, going by its subject and its text. One that has none
// of a tender's contents is "nothing", and a link to choose a password is left out.
pub fn topics(name: Str, since: Checkpoint) -> List<Text> {
  news = since.outgoing_calls("MAIL {name}@example.com").filter(it => not it.contains("/reset#"))
  topics: List<Text> = news.map(mail => {
    words: Text = "{mail.header("subject")} {mail.body}"
    telling: [Str] = ["Cocoa beans", "Butter", "jute", "terms", "March", "2027", "/tenders/"]
    Text(telling.first_where(it => words.contains(it)) else "nothing")
  })

  topics.sorted()
}

pub fn catch_up_mail(s: Scene) -> Text {
  """
    You're invited to bid for Cocoa beans. It has 1 answer so far.

    Bids close at the end of Thursday 11 March 2027, Swiss time.

    https://app.example/tenders/{s.id}/answers

    """
}
