// A tender's documents, which are the same for everyone. In a draft, buyers add and remove them.
import icons { Icon }
import locale
import uploads
import extra/data_table
import ../../share/file_rules
import ../../src/documents { Version }
import ../../src/tenders { Overview }
import ./answer_links
import ./document_links { EndingBadge, FileLink }
import ./layout
import ./tender_layout { TenderLayout }

view DocumentsScreen(id: Text) at "/tenders/{id}/documents" in TenderLayout {
  live tender = await Server.tenders.overview(id)
  live listed = await Server.documents.list(id)
  live current = @listed.filter(version => version.ending is none)
  live ended = @listed.filter(version => version.ending is not none)

  if @current.is_empty() {
    <p class="empty">"This tender has no current documents."</p>
  } else {
    <div class="card stack current-documents">
      <h2>"Current documents"</h2>
      <DocumentTable tender={@tender} label="Current documents" rows={@current}/>
    </div>
  }
  if not @ended.is_empty() {
    <div class="card stack ended-documents">
      <h2>"Replaced and withdrawn"</h2>
      <DocumentTable tender={@tender} label="Replaced and withdrawn" rows={@ended}/>
    </div>
  }
  if @tender.stage is :draft { <DraftUploads tender_id={id}/> }
}

view DocumentTable(tender: Overview, label: Str, rows: List<Version>) {
  live last = if tender.stage is :draft {
    data_table.actions_column("Remove")
  } else {
    data_table.column("history", "History", has_data: false)
  }

  live columns = [
    data_table.column("name", "Name"),
    data_table.column("version", "Version"),
    data_table.column("size", "Size"),
    data_table.column("added_at", "Date"),
    @last,
  ]
  live table = data_table.table(rows, row => row.id, @columns)

  <data_table.Table table={@table} label={label}>
    view cell(row, field) {
      match field {
        "name" => <FileLink tender_id={tender.id} id={row.id} name={row.name}/>
        "version" => "{row.version}"
        "size" => "{locale.file_size(row.size)}"
        "added_at" => "{layout.swiss_day(row.added_at)}"
        "history" => <History tender_id={tender.id} version={row}/>
        else => <button
          class="ghost icon small"
          aria-label="Remove {row.name}"
          on.click={await Server.documents.remove(tender.id, row.id)}
        >
          <Icon name={icons.x}/>
        </button>
      }
    }
  </data_table.Table>
  if rows.size > 10 { <data_table.Footer table={@table}/> }
}

view History(tender_id: Text, version: Version) {
  <span class="file-history">
    if version.brought_by is some(number) {
      <a href={answer_links.address(tender_id, number)}>"From answer {number}"</a>
    } else {
      <span class="muted">"With the terms"</span>
    }
    <EndingBadge tender_id={tender_id} ending={version.ending}/>
  </span>
}

view DraftUploads(tender_id: Text) {
  <uploads.DropZone class="empty" on.files={for file in value { add(tender_id, file) }}>
    <p>"Add up to ten documents, of up to 10 MB each. The first invitation fixes them."</p>
    <uploads.FileButton on.files={for file in value { add(tender_id, file) }}>
      <Icon name={icons.file_plus}/>"Add documents"
    </uploads.FileButton>
  </uploads.DropZone>
  <uploads.UploadList group={tender_id}/>
}

// This isn't the view's own, so that a file goes on uploading while the buyer chooses the bidders.
action add(tender_id: Text, file: File) {
  overlap if running

  _ = await uploads.send(file, () => {
    file_rules.check(Files.name(file), Files.size(file))
    await Server.documents.add(tender_id, Files.name(file), file)
  }, group: tender_id)
}
