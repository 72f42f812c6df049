// The page. Each screen is a view with an address, in one of the files that's imported here.
import calls { CallError }
import router
import site
import ../../src/account
import ./layout { Layout, Shell }
import ./account_screen
import ./ask_screen
import ./case_screen
import ./desk_screen
import ./grave_screen
import ./graves_screen
import ./inquiries_screen
import ./inquiry_screen
import ./people_screen
import ./reset_screens
import ./welcome { Welcome }

// The page's settings, which an ordinary app leaves as they are.
const config = site.Config {}

// Takes each person to where their work is.
view Home() at "/" in Shell {
  live me = await Server.account.me()

  task go_to_work {
    match @me.role {
      :volunteer => router.replace("/graves")
      :editor | :admin => router.replace("/desk")
      :family => router.replace("/inquiries")
    }
  }
}

// This takes a screen's place if there's no such address, or if a query that the screen awaits is
// refused.
view ErrorPage(error: CallError) at else in Layout {
  // If a session has just ended, the layout is already offering a sign-in.
  if error.kind is :signed_out and not Server.session_ended {
    <Welcome/>
  } else {
    <main class="flow narrow">
      <h1>{error.message}</h1>
      <a href="/">"Go to the first page"</a>
    </main>
  }
}
