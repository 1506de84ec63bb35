// The page. Each screen is a view with an address, in one of the files that's imported here.
import calls { CallError }
import router
import site
import ./layout { Brand, Layout, Shell }
import ./account_screen
import ./ask_screen
import ./desk_screen
import ./organization_screen
import ./people_screen
import ./profile_screen
import ./question_screen
import ./questions_screen
import ./queue_screen
import ./reset_screens
import ./sign_in { Welcome }
import ./unread
import ../../src/account

const config = site.Config {}

// Each role has a first screen of its own.
view Start() at "/" in Shell {
  live me = await Server.account.me()

  task move_on {
    match @me.role {
      :employee => router.replace("/questions")
      :adviser => router.replace("/desk")
      :admin => router.replace("/people")
    }
  }

  <main></main>
}

// This takes a screen's place if there's no such address, or if a query that the screen awaits is
// refused.
view ErrorPage(error: CallError) at else in Layout {
  <unread.WatchRefusal/>

  // If a session has just ended, the layout is already offering a sign-in.
  if error.kind is :signed_out and not Server.session_ended {
    <Welcome/>
  } else {
    <main class="flow narrow">
      <Brand/>
      <h1>{error.message}</h1>
      <a href="/">"Back to the start"</a>
    </main>
  }
}
