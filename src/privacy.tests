import server/scenarios { TestClient, served_routes }
import ./account { joined }
import ./main { play }

// These are open to members, and have nothing to do with the archive. No proof covers them, so
// don't add one that reads any of it.
const unproved_routes: List<Text> = [
  "POST /_calls/account/change_password", "POST /_calls/account/join",
  "POST /_calls/account/sign_in", "POST /_calls/reset/send_link", "POST /_calls/reset/set_password",

  // Stet's own
  "GET /*", "GET /assets/*", "GET /healthz", "POST /_calls/live", "POST /_calls/session",
  "POST /_calls/sign_out",
]

const proofs: Str = embed "privacy.stet"

// If this stops finding the calls, the test fails.
fn has_proof(export_path: Str) -> Bool {
  call: Text = " {export_path.replace("/", ".")}("
  proofs.lines().any(line => line.cut_text("//").0.contains(call))
}

// No export runs on arguments that can't be read, so only taking `Staff` gets this refusal.
fn is_for_staff(member: TestClient, export_path: Str) -> Bool {
  member.post("/_calls/{export_path}", "not JSON").status() == 403
}

test "every export that a member can call is in privacy.stet" with scenarios {
  play(() => {
    ann = joined("ann")
    routes = served_routes().map(((method, path)) => "{method} {path}")
    expect unproved_routes.all(route => routes.has(route))

    missing = routes.filter(route => {
      if unproved_routes.has(route) { return false }
      export_path = route.strip_prefix("POST /_calls/") else return true
      not has_proof(export_path) and not is_for_staff(ann, export_path)
    })

    expect missing == []
  })
}
