// The page. Each screen is a view with an address, and is only served if its file is imported here.
import calls { CallError }
import site
import ./layout { ErrorCard, Layout, Porch }
import ./account_screen
import ./harbor_screen
import ./inspection_screen
import ./inventory_screen
import ./logbook_screen
import ./mooring_screen
import ./part_screen
import ./people_screen
import ./reset_screens
import ./work_screen
import ./sign_in { SignInForm }

// The page uses Stet's default settings, by which an unsaved sheet outlasts a sign-out.
const config = site.Config {}

// This takes a screen's place if there's no such address, or if a query that the screen awaits is
// refused.
view ErrorPage(error: CallError) at else in Layout {
  // If a session has just ended, the layout is already offering a sign-in.
  if error.kind is :signed_out and not Server.session_ended {
    <Porch><SignInForm/></Porch>
  } else {
    <ErrorCard message={error.message}/>
  }
}
