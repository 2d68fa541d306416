// The archivist's first screen, which has what's waiting for them.
import ../../src/requests { ShownRequest }
import ./request_list { RequestList }

pub view Desk(requests: List<ShownRequest>) {
  live ready = requests.filter(request => request.stage is :ready)
  live requoted = requests.filter(request => request.stage is :requoted)

  <title>"Desk"</title>
  <header>
    <hgroup>
      <h1>"The archivist's desk"</h1>
      <p>"Companies join one at a time. When you accept one, the others are quoted again."</p>
    </hgroup>
  </header>
  <section class="ready">
    <h2>"Ready to accept"</h2>
    if @ready.is_empty() {
      <p class="empty">"No request is waiting for you."</p>
    } else {
      <RequestList requests={@ready}/>
    }
  </section>
  if not @requoted.is_empty() {
    <section class="requoted">
      <h2>"Waiting for the company to confirm its new price"</h2>
      <RequestList requests={@requoted}/>
    </section>
  }
}
