// A buyer's view of who is invited to a tender.
import calls
import icons { Icon }
import locale
import text_search
import uploads
import extra/data_table
import widgets/combobox { MultiSelect, Option }
import ../../src/acknowledgments { Receipt }
import ../../src/bidders { Bidder, Review }
import ../../src/documents { Version }
import ../../src/suppliers
import ../../src/tenders { Overview }
import ./acknowledging { StandingLabel }
import ./asking_again
import ./confirmation { Listing }
import ./layout
import ./tender_layout { TenderLayout }

view BiddersScreen(id: Text) at "/tenders/{id}/bidders" in TenderLayout {
  live tender = await Server.tenders.overview(id)
  live invited = await Server.bidders.list(id)
  live everyone = await Server.suppliers.list()
  live others = @everyone
    .filter(supplier => not @invited.any(bidder => bidder.id == supplier.id))
    .map(supplier => Option { value: supplier.id, label: supplier.company.name })

  if @invited.is_empty() {
    <p class="empty">"No supplier can see this draft. Invite some to open it for questions."</p>
  } else {
    <div class="card stack">
      <header class="spread">
        <h2>"Acknowledgments"</h2>
        <StandingLabel standing={@tender.standing}/>
      </header>
      if @tender.material.is_empty() {
        <p class="muted">"There's no material answer to acknowledge."</p>
      }
      <BidderTable tender={@tender} invited={@invited}/>
    </div>
  }
  for supplier in @everyone if @invited.any(bidder => bidder.id == supplier.id) {
    if supplier.contacts.all(contact => contact.is_disabled or contact.is_invited) {
      <p class="alert warning">
        <span>
          "Nobody at {supplier.company.name} can sign in yet. "
          <a href="/suppliers">"See its contacts"</a>
        </span>
      </p>
    }
  }
  if @tender.stage is not :closed { <InviteForm tender={@tender} others={@others}/> }
}

// Each material answer has a column, whose field is its number.
view BidderTable(tender: Overview, invited: List<Bidder>) {
  live answer_columns = tender.material.map(
    it => data_table.column("{it.number}", "Answer {it.number}", has_data: false)
  )
  live columns = [
    data_table.column("name", "Supplier"),
    data_table.column("missing_count", "Status"),
  ] + @answer_columns
  live table = data_table.table(invited, bidder => bidder.id, @columns)

  <data_table.Table table={@table} label="Bidders" class="pin-first">
    view cell(bidder, field) {
      match field {
        "name" => "{bidder.name}"
        "missing_count" if bidder.missing_count == 0 => <span class="badge success">
          "Up to date"
        </span>
        "missing_count" => <span class="badge warning">"{bidder.missing_count} missing"</span>
        else => <ReceiptCell
          receipt={bidder.receipts.first_where(it => it.number == field.to_int())}
        />
      }
    }
  </data_table.Table>
  if invited.size > 10 { <data_table.Footer table={@table}/> }
}

view ReceiptCell(receipt: Receipt?) {
  if receipt is some(given) {
    <span class="success receipt" data-tip="{given.person}, {layout.swiss_time(given.at)}">
      <Icon name={icons.circle_check}/>{layout.swiss_day(given.at)}
    </span>
  } else {
    <span class="muted">"Missing"</span>
  }
}

view InviteForm(tender: Overview, others: List<Option>) {
  live decision = calls.deciding_on(tender.terms)
  var chosen: List<Option> = []
  var search = ""
  live attempts = asking_again.attempts()

  fn is_confirmed(names: [Text], review: Review, is_repeat: Bool) -> Bool {
    await confirmation.ask(
      "Invite {locale.list(names)}?",
      "An invitation can't be taken back, and the terms can't change once one is sent.",
      "Send invitations",
      review.matches,
      is_repeat,
      listing_of(review.documents),
    )
  }

  <form
    class="card"
    on.submit={
      is_repeat = @attempts.begin(event.handle)
      (ids, names) = (@chosen.map(option => option.value), @chosen.map(option => option.label))
      review = await Server.bidders.review(tender.id, ids)
      if not await is_confirmed(names, review, is_repeat) { return }
      version_ids = review.documents.map(version => version.id)
      await Server.bidders.invite(
        tender.id, @decision.seen, review.matches, version_ids, ids,
      ) catch e {
        return @attempts.ask_again_after(e)
      }

      @chosen = []
      form.reset()
    }
  >
    <h2>"Invite suppliers"</h2>
    if others.is_empty() {
      <p class="muted">
        "There's nobody left to invite. " <a href="/suppliers">"Add a supplier to your list"</a>
      </p>
    } else {
      <MultiSelect
        aria-label="Suppliers to invite"
        placeholder="Find a supplier"
        chosen={@chosen}
        options={others.filter(option => text_search.contains(option.label, @search))}
        on.search={@search = value}
        on.change={@chosen = value}
      />
      <uploads.UploadList group={tender.id}/>
      <footer>
        <button class="primary" disabled={@chosen.is_empty() or uploads.is_sending(tender.id)}>
          "Invite"
        </button>
      </footer>
    }
  </form>
}

fn listing_of(documents: [Version]) -> Listing {
  lines: List<Text> = documents.map(it => {
    note = if it.ending is none { "" } else { " (no longer current)" }
    "{it.name}, version {it.version}, {locale.file_size(it.size)}{note}"
  })

  Listing { heading: "They get these documents:", lines, sends_file: not documents.is_empty() }
}
