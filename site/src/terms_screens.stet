// Where a buyer writes a tender's terms.
import editing { Draft }
import router
import ../../src/tenders { Terms }
import ./layout { Field, Shell }

view NewTender() at "/new-tender" in Shell {
  var draft = Draft<Terms>.blank()

  <title>"New tender"</title>
  <hgroup>
    <h1>"New tender"</h1>
    <p>"It stays a draft, which you can change, until you invite a supplier."</p>
  </hgroup>
  <form
    class="card short"
    edits={edit @draft}
    key={1}
    on.submit={
      _ = await Server.tenders.create(form)
      router.push("/")
    }
  >
    <TermsFields terms={edit @draft}/>
    <footer>
      <button class="primary">"Create draft"</button>
      <button type="button" on.click={router.push("/")}>"Cancel"</button>
    </footer>
  </form>
}

view TermsFields(edit terms: Draft<Terms>) {
  <Field label="Title" value={edit @terms.title} required/>
  <div>
    <label>
      "What you're buying, and where bids go"
      <textarea rows="5" value={edit @terms.description}></textarea>
    </label>
  </div>
  <Field label="Closing date" type="date" value={edit @terms.original_closing} required/>
  <small class="muted">
    "Bids close at the end of that day, Swiss time. A late material answer moves the date back."
  </small>
}
