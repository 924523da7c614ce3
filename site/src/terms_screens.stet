// Where a buyer writes a tender's terms.
import calls
import editing { Draft }
import router
import widgets/dialog
import ../../src/tenders { Terms }
import ./layout { Field, Shell }

view NewTender() at "/new-tender" in Shell {
  var draft = Draft<Terms>.blank()

  <title>"New tender"</title>
  <hgroup>
    <h1>"New tender"</h1>
    <p>"It stays a draft, which you can change, until you invite a supplier."</p>
  </hgroup>
  <form
    class="card short"
    edits={edit @draft}
    key={1}
    on.submit={
      id = await Server.tenders.create(form)
      router.push("/tenders/{id}/bidders")
    }
  >
    <TermsFields terms={edit @draft}/>
    <footer>
      <button class="primary">"Create draft"</button>
      <button type="button" on.click={router.push("/")}>"Cancel"</button>
    </footer>
  </form>
}

view DraftEditor(id: Text) at "/drafts/{id}" in Shell {
  live tender = await Server.tenders.overview(id)
  live decision = calls.deciding_on(@tender.terms)
  var draft = Draft.of(@tender.terms)

  fn delete() {
    if await dialog.confirm("Delete this draft?", accept: "Delete", is_destructive: true) {
      await Server.tenders.delete(id, @decision.seen)
      router.push("/")
    }
  }

  <title>"Edit a draft"</title>
  <h1>"Edit a draft"</h1>
  <form
    class="card short"
    edits={edit @draft}
    key={id}
    on.submit={
      await Server.tenders.update(id, form)
      router.push("/tenders/{id}/bidders")
    }
  >
    <TermsFields terms={edit @draft}/>
    <footer>
      <button class="primary">"Save"</button>
      <button type="button" on.click={router.push("/tenders/{id}/bidders")}>"Cancel"</button>
      <button type="button" class="ghost danger end" on.click={await delete()}>
        "Delete draft"
      </button>
    </footer>
  </form>
}

view TermsFields(edit terms: Draft<Terms>) {
  <Field label="Title" value={edit @terms.title} required/>
  <div>
    <label>
      "What you're buying, and where bids go"
      <textarea rows="5" value={edit @terms.description}></textarea>
    </label>
  </div>
  <Field label="Closing date" type="date" value={edit @terms.original_closing} required/>
  <small class="muted">
    "Bids close at the end of that day, Swiss time. A late material answer postpones it."
  </small>
}
