// The page. Each screen is a view with an address, and is only served if its file is imported here.
import calls { CallError }
import site
import ./account_screen
import ./answers_screen
import ./bidders_screen
import ./colleagues_screen
import ./documents_screen
import ./layout { Layout, Welcome }
import ./people_screen
import ./publish_screen
import ./questions_screen
import ./reset_screens
import ./sign_in { SignInForm }
import ./suppliers_screen
import ./tenders_screen
import ./terms_screens

const config = site.Config {}

// This takes a screen's place if there's no such address, or if a query that the screen awaits is
// refused.
view ErrorPage(error: CallError) at else in Layout {
  // If a session has just ended, the layout is already offering a sign-in.
  if error.kind is :signed_out and not Server.session_ended {
    <Welcome><SignInForm/></Welcome>
  } else {
    <main class="flow narrow">
      <h1>{error.message}</h1>
      <a href="/">"Go to your tenders"</a>
    </main>
  }
}
