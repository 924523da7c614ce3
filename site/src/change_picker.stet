// Where a buyer chooses what an answer does to the documents. The files stay on their device until
// they confirm the answer.
import icons { Icon }
import locale
import uploads
import ../../src/documents { Version }
import ../../src/revisions { NewChange, NewFile }
import ./confirmation { Listing }

pub data Planned { key id: Int, change: NewChange, file: File?, words: Text }

fn Planned.new(change: NewChange, file: File?, words: Str) -> Planned {
  Planned { id: Random.below(1 << 50), change, file, words }
}

fn adding(file: File) -> Planned {
  Planned(:add(new_file(file)), file, "Adds {described(file)}")
}

fn replacing(version: Version, file: File) -> Planned {
  words: Text = "Replaces {version.name}, version {version.version}, with {described(file)}"
  Planned(:replace(version.id, new_file(file)), file, words)
}

fn withdrawing(version: Version) -> Planned {
  Planned(:withdraw(version.id), none, "Withdraws {version.name}, version {version.version}")
}

fn new_file(file: File) -> NewFile { NewFile { name: Files.name(file), size: Files.size(file) } }

fn described(file: File) -> Text { "{Files.name(file)} ({locale.file_size(Files.size(file))})" }

// The id of the version that it ends.
fn Planned.target(self) -> Text? {
  if @change is :replace(id, _) | :withdraw(id) { id } else { none }
}

pub fn listing_of(planned: [Planned]) -> Listing {
  Listing {
    heading: "It changes the documents:",
    lines: planned.map(it => it.words),
    sends_file: planned.any(it => it.file is not none),
  }
}

// A change stays listed if someone else ends its version first, so that it can be undone.
pub view ChangePicker(listed: List<Version>, edit planned: List<Planned>) {
  live current = listed.filter(version => version.ending is none)
  live offered = @current.filter(version => not @planned.any(it => it.target() == version.id))

  <fieldset class="stack change-picker">
    <legend>"Documents"</legend>
    <small class="muted">
      "Make up to five changes, with files of up to 10 MB. Replacing or withdrawing a document is material."
      " These choices aren't kept if you leave the page."
    </small>
    for item in @planned {
      <div class="choice planned">
        <span>
          {item.words}
          if item.target() is some(id) and not @current.any(it => it.id == id) {
            <small class="danger">"That version is no longer current."</small>
          }
        </span>
        <button
          type="button"
          class="ghost small"
          aria-label="Undo: {item.words}"
          on.click={@planned.retain(it => it.id != item.id)}
        >
          "Undo"
        </button>
      </div>
    }
    for version in @offered {
      <div class="row offered">
        <span class="file">
          {version.name} " " <small class="muted">"version {version.version}"</small>
        </span>
        <uploads.FileButton
          class="ghost small"
          aria-label="Replace {version.name}"
          multiple={false}
          on.files={for file in value { @planned.push(replacing(version, file)) }}
        >
          "Replace"
        </uploads.FileButton>
        <button
          type="button"
          class="ghost small"
          aria-label="Withdraw {version.name}"
          on.click={@planned.push(withdrawing(version))}
        >
          "Withdraw"
        </button>
      </div>
    }
    <div>
      <uploads.FileButton
        class="small"
        on.files={for file in value { @planned.push(adding(file)) }}
      >
        <Icon name={icons.file_plus}/>"Add documents"
      </uploads.FileButton>
    </div>
  </fieldset>
}

// Shows while an answer's files are on their way.
pub view Progress() {
  if not uploads.sending.is_empty() {
    <progress
      aria-label="Sending the files"
      value={uploads.sending.sum(file => file.bytes_sent)}
      max={uploads.sending.sum(file => file.size)}
    ></progress>
  }
}
