// The first screen, which depends on who has signed in.
import ../../src/account
import ../../src/requests
import ./desk { Desk }
import ./layout { Shell }

view HomeScreen() at "/" in Shell {
  live me = await Server.account.me()
  live requests = await Server.requests.list()

  if @me.is_archivist { <Desk requests={@requests}/> } else { <h1>"Welcome"</h1> }
}
