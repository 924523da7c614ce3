// How a version of a document is shown, on the Documents tab and in an answer.
import icons { Icon }
import ../../share/endings { Ending }
import ../../src/documents { Version }
import ../../src/revisions { Change }
import ./answer_links

pub view FileLink(tender_id: Text, id: Text, name: Text) {
  <a class="file" href="/files/{tender_id}/{id}" download="">{name}</a>
}

// Marks a version that's no longer current, and leads to the answer that ended it.
pub view EndingBadge(tender_id: Text, ending: Ending?) {
  ended = ending else return
  (:replaced(number) | :withdrawn(number)) = ended

  <a class="badge danger" href={answer_links.address(tender_id, number)}>{ended.label()}</a>
}

// One answer's changes. `listed` says which files have been replaced or withdrawn since.
pub view ChangeList(tender_id: Text, changes: List<Change>, listed: List<Version>) {
  if changes.is_empty() { return }
  <ul class="changes">
    for i, change in changes key i {
      (:added(file) | :replaced(_, file) | :withdrawn(file)) = change
      <li>
        <Icon name={icons.paperclip}/>
        <span>
          match change {
            :added(_) => "Adds "
            :replaced(earlier, _) => "Replaces {earlier.name} with "
            :withdrawn(_) => "Withdraws "
          }
          <FileLink tender_id={tender_id} id={file.id} name={file.name}/>
          ", version {file.version} "
          <EndingBadge
            tender_id={tender_id}
            ending={listed.first_where(it => it.id == file.id)?.ending}
          />
        </span>
      </li>
    }
  </ul>
}
