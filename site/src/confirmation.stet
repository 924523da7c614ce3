// The last question before something goes out that can't be taken back.
import widgets/dialog
import ../../src/wording_check { Match, Place }

// What a confirmation says about the documents. A withdrawal has a line, but sends no file.
pub data Listing { heading: Text, lines: List<Text>, sends_file: Bool }

// Saying yes accepts each match too. `is_repeat` says that the server refused their last yes.
pub fn ask(
  title: Str,
  detail: Str,
  accept: Str,
  matches: [Match],
  is_repeat: Bool,
  documents: Listing? = none,
) -> Bool {
  var paragraphs = List<Text>()
  if is_repeat {
    paragraphs.push("Nothing was sent, because this changed while you were reading.")
  }

  paragraphs.push(detail)
  if documents?.sends_file == true {
    paragraphs.push(
      "The board doesn't read inside a file. Check each one's contents and its author's details."
    )
  }

  if not matches.is_empty() {
    paragraphs.push("This could give a bidder away:\n{matches.map(line_for).join("\n")}")
  }

  // This comes last, so that a long list can't push a warning out of sight.
  if documents is some(listing) and not listing.lines.is_empty() {
    paragraphs.push("{listing.heading}\n• {listing.lines.join("\n• ")}")
  }

  await dialog.confirm(
    title,
    detail: paragraphs.join("\n\n"),
    accept: if matches.is_empty() { accept } else { "Accept and send" },
    decline: if matches.is_empty() { none } else { "Go back" },
    is_destructive: not matches.is_empty(),
  )
}

fn line_for(found: Match) -> Text {
  source: Text = match found.source {
    :private_question => "a private question by"
    :name(name) => match name.kind {
      :company => "the name of"
      :former_company => "{name.text}, a former name of"
      :contact | :address => "{name.text}, a contact of"
    }
  }

  "• {place_name(found.place)} has “{found.words}”, from {source} {found.supplier}"
}

fn place_name(place: Place) -> Text {
  match place {
    :new_question => "The reworded question"
    :new_text => "The answer"
    :title => "The title"
    :description => "The description"
    :answer(number) => "Answer {number}"
    :file(name) => "The file name “{name}”"
  }
}
