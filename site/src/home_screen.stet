// The first screen, which depends on who has signed in.
import ../../src/account
import ../../src/requests
import ../../src/statement
import ./desk { Desk }
import ./layout { Shell }
import ./overview { NoCompanyYet, Overview }

view HomeScreen() at "/" in Shell {
  live me = await Server.account.me()
  live requests = await Server.requests.list()
  live own_statement = await Server.statement.own()

  if @me.is_archivist {
    <Desk requests={@requests}/>
  } else if @own_statement is some(books) {
    <Overview books={books} requests={@requests}/>
  } else {
    <NoCompanyYet name={@me.name}/>
  }
}
