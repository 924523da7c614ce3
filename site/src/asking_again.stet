// If things change while a buyer reads a confirmation, the server refuses their yes. This then
// submits the form again, so that they're asked about things as they now stand.
import browser
import calls { CallError }
import ../../share/confirming

// Stet only lets a form's own handler pass `form` to a call, so the saving stays there. That
// handler starts with `begin`, passes a refusal to `ask_again_after`, and resets the form once it
// has saved. src/asking_again.tests fails if either form leaves one of those out.
pub helper attempts() {
  var submitted_form: HTMLFormElement? = none
  var must_ask_again = false

  // Returns whether this submit is the one that follows a refusal.
  pub fn begin(submit: EventHandle) -> Bool {
    @submitted_form = browser.event_of(submit)?.target?.as<HTMLFormElement>()
    replace(edit @must_ask_again, false)
  }

  // Any other kind of refusal is passed on, to be shown.
  pub fn ask_again_after(refusal: CallError) {
    if refusal.code != confirming.ask_again { fail refusal }
    @must_ask_again = true
  }

  // After a refusal and then a save in one submit, the page would say that the text may be lost.
  task submit_again {
    run while @must_ask_again

    await next_draw()  // The form takes no submit until its handler has ended.
    form = @submitted_form else panic("a form's on.submit starts with begin")
    await form.request_submit()
  }
}
