// A buyer's view of who is invited to a tender.
import calls
import locale
import text_search
import extra/data_table
import widgets/combobox { MultiSelect, Option }
import widgets/dialog
import ../../src/bidders { Bidder }
import ../../src/suppliers
import ../../src/tenders { Overview }
import ./tender_layout { TenderLayout }

view BiddersScreen(id: Text) at "/tenders/{id}/bidders" in TenderLayout {
  live tender = await Server.tenders.overview(id)
  live invited = await Server.bidders.list(id)
  live everyone = await Server.suppliers.list()
  live others = @everyone
    .filter(supplier => not @invited.any(bidder => bidder.id == supplier.id))
    .map(supplier => Option { value: supplier.id, label: supplier.company.name })

  if @invited.is_empty() {
    <p class="empty">"No supplier can see this draft. Invite some to open it for questions."</p>
  } else {
    <BidderTable invited={@invited}/>
  }
  for supplier in @everyone if @invited.any(bidder => bidder.id == supplier.id) {
    if supplier.contacts.all(contact => contact.is_disabled or contact.is_invited) {
      <p class="alert warning">
        <span>
          "Nobody at {supplier.company.name} can sign in yet. "
          <a href="/suppliers">"See its contacts"</a>
        </span>
      </p>
    }
  }
  if @tender.stage is not :closed { <InviteForm tender={@tender} others={@others}/> }
}

view BidderTable(invited: List<Bidder>) {
  live columns = [data_table.column("name", "Supplier"), data_table.column("country", "Country")]
  live table = data_table.table(invited, bidder => bidder.id, @columns)

  <data_table.DataTable table={@table} label="Bidders"/>
}

view InviteForm(tender: Overview, others: List<Option>) {
  live decision = calls.deciding_on(tender.terms)
  var chosen: List<Option> = []
  var search = ""

  fn invite() {
    is_sure = await dialog.confirm(
      "Invite {locale.list(@chosen.map(option => option.label))}?",
      detail: "An invitation can't be taken back, and the terms can't change once one is sent.",
      accept: "Send invitations",
    )
    if not is_sure { return }
    await Server.bidders.invite(tender.id, @decision.seen, @chosen.map(option => option.value))
    @chosen = []
  }

  <form class="card" on.submit={await invite()}>
    <h2>"Invite suppliers"</h2>
    if others.is_empty() {
      <p class="muted">
        "There's nobody left to invite. " <a href="/suppliers">"Add a supplier to your list"</a>
      </p>
    } else {
      <MultiSelect
        aria-label="Suppliers to invite"
        placeholder="Find a supplier"
        chosen={@chosen}
        options={others.filter(option => text_search.contains(option.label, @search))}
        on.search={@search = value}
        on.change={@chosen = value}
      />
      <footer><button class="primary" disabled={@chosen.is_empty()}>"Invite"</button></footer>
    }
  </form>
}
