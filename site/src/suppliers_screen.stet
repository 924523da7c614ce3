// The buyers' list of suppliers and their contacts.
import editing { Draft }
import icons { Icon }
import widgets/dialog
import widgets/toasts
import ../../src/suppliers { Company, ListedSupplier }
import ./layout { Field, Shell }
import ./people_screen { PersonRow }

view SuppliersScreen() at "/suppliers" in Shell {
  live listed = await Server.suppliers.list()
  var is_adding = false

  <title>"Suppliers"</title>
  <header>
    <hgroup>
      <h1>"Suppliers"</h1>
      <p>"Only buyers see this list. Each supplier's contacts ask and acknowledge for it."</p>
    </hgroup>
    <button class="primary" on.click={@is_adding = true}>
      <Icon name={icons.plus}/>"New supplier"
    </button>
  </header>
  if @listed.is_empty() {
    <p class="empty">"Add the companies that you'd like to invite to a tender."</p>
  }
  <div class="tiles">
    for supplier in @listed { <SupplierCard supplier={supplier}/> }
  </div>
  if @is_adding { <NewSupplier on.close={@is_adding = false}/> }
}

view SupplierCard(supplier: ListedSupplier) {
  live name = supplier.company.name
  var is_editing = false
  var is_inviting = false

  <article class="card stack supplier">
    <header class="spread">
      <hgroup><h2>{@name}</h2><p>{supplier.company.country}</p></hgroup>
      <button class="ghost small" aria-label="Edit {@name}" on.click={@is_editing = true}>
        "Edit"
      </button>
    </header>
    if supplier.contacts.all(contact => contact.is_disabled) {
      <p class="warning">"Nobody can sign in for this supplier."</p>
    }
    if not supplier.contacts.is_empty() {
      <ul class="list">
        for contact in supplier.contacts { <PersonRow person={contact}/> }
      </ul>
    }
    <footer>
      <button class="small" aria-label="Add a contact for {@name}" on.click={@is_inviting = true}>
        <Icon name={icons.user_plus}/>"Add a contact"
      </button>
    </footer>
    if @is_editing {
      <SupplierEditor supplier={supplier} on.close={@is_editing = false}/>
    }
    if @is_inviting {
      <NewContact supplier={supplier} on.close={@is_inviting = false}/>
    }
  </article>
}

view NewSupplier(on.close) {
  var draft = Draft<Company>.blank()

  <dialog.Dialog aria-label="Add a supplier" on.close={on.close()}>
    <form
      edits={edit @draft}
      key={1}
      on.submit={
        _ = await Server.suppliers.add(form)
        on.close()
      }
    >
      <h2>"Add a supplier"</h2>
      <CompanyFields company={edit @draft} on.cancel={on.close()}/>
    </form>
  </dialog.Dialog>
}

view SupplierEditor(supplier: ListedSupplier, on.close) {
  var draft = Draft.of(supplier.company)

  <dialog.Dialog aria-label="Edit a supplier" on.close={on.close()}>
    <form
      edits={edit @draft}
      key={supplier.id}
      on.submit={
        await Server.suppliers.update(supplier.id, form)
        on.close()
      }
    >
      <h2>"Edit a supplier"</h2>
      <CompanyFields company={edit @draft} on.cancel={on.close()}/>
    </form>
  </dialog.Dialog>
}

view CompanyFields(edit company: Draft<Company>, on.cancel) {
  <Field label="Company name" value={edit @company.name} required autocomplete="off"/>
  <Field label="Country" value={edit @company.country} autocomplete="off"/>
  <footer>
    <button class="primary">"Save"</button>
    <button type="button" on.click={on.cancel()}>"Cancel"</button>
  </footer>
}

view NewContact(supplier: ListedSupplier, on.close) {
  <dialog.Dialog aria-label="New contact" on.close={on.close()}>
    <form
      on.submit={
        await Server.suppliers.add_contact(supplier.id, form)
        toasts.show("We've mailed them a link to choose a password.", kind: :success)
        on.close()
      }
    >
      <h2>"A contact for {supplier.company.name}"</h2>
      <Field label="Their name" name="name" required autocomplete="off"/>
      <Field label="Their email" name="email" type="email" required autocomplete="off"/>
      <footer>
        <button class="primary">"Send invitation"</button>
        <button type="button" on.click={on.close()}>"Cancel"</button>
      </footer>
    </form>
  </dialog.Dialog>
}
