// The page. Each screen is a view with an address. To add one, write it in a file of its own and
// import that file here.
import calls { CallError }
import site
import ./layout { Layout }
import ./account_screen
import ./claim_screen
import ./customers_screen
import ./home_screen
import ./people_screen
import ./port_call_form
import ./reset_screens
import ./sign_in { SignInForm }
import ./statement_screen

// The screens' code is just over the usual limit, past which it isn't fetched while the page is
// idle.
const config = site.Config { fetch_ahead_bytes: 800_000 }

// This takes a screen's place if there's no such address, or if a query that the screen awaits is
// refused.
view ErrorPage(error: CallError) at else in Layout {
  // If a session has just ended, the layout is already offering a sign-in.
  if error.kind is :signed_out and not Server.session_ended {
    <main class="flow narrow"><SignInForm/></main>
  } else {
    <main class="flow narrow">
      <h1>{error.message}</h1>
      <a href="/">"Go to the port calls"</a>
    </main>
  }
}
