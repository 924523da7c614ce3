// A tender's documents, which are the same for everyone. In a draft, buyers add and remove them.
import icons { Icon }
import locale
import uploads
import extra/data_table { Column }
import ../../share/file_rules
import ../../src/documents { Version }
import ../../src/tenders
import ./layout
import ./tender_layout { TenderLayout }

view DocumentsScreen(id: Text) at "/tenders/{id}/documents" in TenderLayout {
  live tender = await Server.tenders.overview(id)
  live listed = await Server.documents.list(id)

  if @listed.is_empty() {
    <p class="empty">"This tender has no documents."</p>
  } else {
    <section class="card stack current-documents">
      <h2>"Current documents"</h2>
      <DocumentTable
        tender_id={id}
        label="Current documents"
        rows={@listed}
        is_draft={@tender.stage is :draft}
      />
    </section>
  }
  if @tender.stage is :draft { <DraftUploads tender_id={id}/> }
}

view DocumentTable(tender_id: Text, label: Str, rows: List<Version>, is_draft: Bool) {
  live last: List<Column> = if is_draft { [data_table.actions_column("Remove")] } else { [] }
  live columns = [
    data_table.column("name", "Name"),
    data_table.column("number", "Version"),
    data_table.column("size", "Size"),
    data_table.column("added_at", "Date"),
  ] + @last
  live table = data_table.table(rows, row => row.id, @columns, is_paged: false)

  <data_table.Table table={@table} label={label}>
    view cell(row, field) {
      match field {
        "name" => <FileLink tender_id={tender_id} version={row}/>
        "number" => "{row.number}"
        "size" => "{locale.file_size(row.size)}"
        "added_at" => "{layout.swiss_day(row.added_at)}"
        else => <button
          class="ghost icon small"
          aria-label="Remove {row.name}"
          on.click={await Server.documents.remove(tender_id, row.id)}
        >
          <Icon name={icons.x}/>
        </button>
      }
    }
  </data_table.Table>
}

pub view FileLink(tender_id: Text, version: Version) {
  <a class="file" href="/files/{tender_id}/{version.id}" download="">{version.name}</a>
}

view DraftUploads(tender_id: Text) {
  <uploads.DropZone class="empty stack" on.files={for file in value { add(tender_id, file) }}>
    <p>"Add up to ten documents, of up to 10 MB each. The first invitation fixes them."</p>
    <uploads.FileButton on.files={for file in value { add(tender_id, file) }}>
      <Icon name={icons.file_plus}/>"Add documents"
    </uploads.FileButton>
  </uploads.DropZone>
  <uploads.UploadList group={tender_id}/>
}

// This isn't the view's own, so that a file goes on uploading while the buyer chooses the bidders.
action add(tender_id: Text, file: File) {
  overlap if running

  _ = await uploads.send(file, () => {
    file_rules.check(Files.name(file), Files.size(file))
    await Server.documents.add(tender_id, Files.name(file), file)
  }, group: tender_id)
}
