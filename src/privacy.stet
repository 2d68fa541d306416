// Proves that a member who isn't an archivist is told no secret. Each function asks the same query
// of two archives, which may differ in anything but what visible.stet lists, and claims that the
// replies or the refusals are identical. Nothing calls this code.
//
// privacy.tests fails for an export that a member can call, until it's added here.
part privacy_steps

import calls { Seen }
import server/backend { Tx, User }
import ./account
import ./catalog
import ./catalog { Entry }
import ./requests
import ./requests { Offer, RequestId }
import ./rows { Note, PlaceKey }
import ./state { State, Viewer }
import ./statement
import ./statement { HeldScore, Statement }

type Outcome<T, E> = replied(T) | refused(E)

fn outcome<T, E>(ask: fn() -> T fails E) -> Outcome<T, E> {
  :replied(ask() catch failure { return :refused(failure) })
}

pub fn header_keeps_secrets(a: State, b: State, user: User) -> ProofOnly<Bool> fails nothing {
  proved require a.looks_like(b, user)
  claim result

  from_a = outcome(() => account.me(user, a))
  from_b = outcome(() => account.me(user, b))
  proof_only(identical(from_a, from_b))
}

// This query takes no State, and is here so that it can't begin to read one unnoticed.
pub fn own_role_keeps_secrets(user: User) -> ProofOnly<Bool> fails nothing {
  claim result

  first = outcome(() => account.is_admin(user))
  second = outcome(() => account.is_admin(user))
  proof_only(identical(first, second))
}

pub fn catalog_keeps_secrets(a: State, b: State, user: User) -> ProofOnly<Bool> fails nothing {
  proved require a.looks_like(b, user)
  claim result

  viewer = a.viewer(user)
  proof same_score_ids(a, b, viewer)
  from_a = catalog.list(user, a) catch _ { return proof_only(false) }
  from_b = catalog.list(user, b) catch _ { return proof_only(false) }
  for i, id in a.score_ids(viewer) {
    invariant every done in 0..i { identical(from_a[done], from_b[done]) }

    _ = (Entry(a, viewer, id), Entry(b, viewer, id)) catch _ { return proof_only(false) }
    proof same_entry(a, b, viewer, id)
  }

  proof_only(identical(from_a, from_b))
}

pub fn score_page_keeps_secrets(a: State, b: State, user: User, id: Text) -> ProofOnly<Bool>
    fails nothing {
  proved require a.looks_like(b, user)
  claim result

  viewer = a.viewer(user)
  proof same_entry(a, b, viewer, id)
  proof same_ledger(a, b, viewer, id)
  proof same_names(a, b, viewer, id)
  proof same_owed_by_holders(a, b, viewer, id)
  from_a = outcome(() => catalog.one(user, a, id))
  from_b = outcome(() => catalog.one(user, b, id))
  proof_only(identical(from_a, from_b))
}

pub fn request_list_keeps_secrets(a: State, b: State, user: User) -> ProofOnly<Bool> fails nothing {
  proved require a.looks_like(b, user)
  claim result

  viewer = a.viewer(user)
  proof same_request_keys(a, b, viewer)
  from_a = requests.list(user, a) catch _ { return proof_only(false) }
  from_b = requests.list(user, b) catch _ { return proof_only(false) }
  _ = same_requests(a, b, viewer, a.request_keys(viewer))
  proof_only(identical(from_a, from_b))
}

pub fn statement_keeps_secrets(a: State, b: State, user: User, company_id: Text) -> ProofOnly<Bool>
    fails nothing {
  proved require a.looks_like(b, user)
  claim result

  _ = same_statement(a, b, a.viewer(user), company_id)
  from_a = outcome(() => statement.of_company(user, a, company_id))
  from_b = outcome(() => statement.of_company(user, b, company_id))
  proof_only(identical(from_a, from_b))
}

pub fn own_statement_keeps_secrets(a: State, b: State, user: User) -> ProofOnly<Bool>
    fails nothing {
  proved require a.looks_like(b, user)
  claim result

  viewer = a.viewer(user)
  if viewer.company_id is some(own) { _ = same_statement(a, b, viewer, own) }
  from_a = outcome(() => statement.own(user, a))
  from_b = outcome(() => statement.own(user, b))
  proof_only(identical(from_a, from_b))
}

// ## A manager's mutations

pub type Action = ask(Seen<Offer>, Note) | confirm(Seen<Offer>) | withdraw(RequestId)

fn act(user: User, edit db: State, edit tx: Tx, action: Action) {
  match action {
    :ask(seen, note) => requests.ask(user, edit db, edit tx, seen, note)
    :confirm(seen) => requests.confirm(user, edit db, edit tx, seen)
    :withdraw(id) => requests.withdraw(user, edit db, edit tx, id)
  }
}

// Whether a call is refused, and in what words, tells no secret either.
pub fn refusals_keep_secrets(
  edit a: State,
  edit b: State,
  edit tx_a: Tx,
  edit tx_b: Tx,
  user: User,
  action: Action,
) -> ProofOnly<Bool> fails nothing {
  proved require a.looks_like(b, user)
  proved require tx_a.user_id == user.id and tx_b.user_id == user.id and tx_a.role == tx_b.role
  claim result

  from_a = outcome(() => act(user, edit a, edit tx_a, action))
  from_b = outcome(() => act(user, edit b, edit tx_b, action))
  proof_only(identical(from_a, from_b))
}
