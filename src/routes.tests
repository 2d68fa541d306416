// The whole server against a plain model, which is written from NOTES.md and shares no code with
// it. The model has one score, whose cost leaves odd cents, and goes by a company's position in
// `names`.
import calls { Seen }
import server/scenarios { Checkpoint, TestClient, checkpoint, kill, set_peer, start, wait }
import ../share/money { dollars }
import ./archive { Archive }
import ./helpers { add_company, add_manager, add_score, day, mails_to }
import ./ledger { Quote }
import ./main { play }
import ./places { Joining }
import ./requests { Offer, RequestId, Stage }

const names: List<Text> = ["Alder", "Cedar", "Birch", "Delta"]
const cost = 1_000_01

type Who = Int where 0 <= it <= 3
type NewWeight = Int where 1 <= it <= 1_000

type Step =
  | ask(Who)
  | confirm(Who)
  | withdraw(Who)
  | decline(Who)
  | join(Who)
  | resize(Who, NewWeight)
  | collect(Who)
  | pay_out(Who)
  | crash

type Steps = List<Step> where it.size <= 16

// A request is for the place after `holder_count` companies, at a weight.
type Wish = nothing | open(holder_count: Int, weight: Int) | declined

data Model {
  weights: List<Int> = [30, 20, 10, 7],
  wishes: List<Wish> = [:nothing, :nothing, :nothing, :nothing],
  holders: List<(Who, Int)> = [(0, 30)],  // with the weight that each joined at
  paid_in_full: List<Text> = ["Alder"],
  paid_out: List<Int> = [0, 0, 0, 0],
}

fn Model.position(self, who: Who) -> Int? { @holders.find_where(holder => holder.0 == who) }
fn Model.current_wish(self, who: Who) -> Wish { :open(@holders.size, @weights[who]) }

// The net costs once the first `count` had joined. The newest carries the odd cents.
fn Model.net_costs(self, count: Int) -> List<Int> {
  total_weight = @holders[..count].sum(holder => holder.1)
  earlier = @holders[..count - 1].map(holder => cost * holder.1 / total_weight)
  earlier + [cost - earlier.sum()]
}

fn Model.price(self, who: Who) -> Int {
  with_own = Model { ..self, holders: @holders + [(who, @weights[who])] }
  with_own.net_costs(@holders.size + 1)[@holders.size]
}

fn Model.is_ready(self, who: Who) -> Bool { @wishes[who] == @current_wish(who) }

// Each payer's name and amount, with the newest first.
fn Model.refunds(self, who: Who) -> List<(Text, Int)> {
  own = @position(who) else return []
  var refunds = List<(Text, Int)>()
  for payer in reverse own + 1..@holders.size {
    amount = @net_costs(payer)[own] - @net_costs(payer + 1)[own]
    if amount > 0 { refunds.push((names[@holders[payer].0], amount)) }
  }

  refunds
}

// Returns whether the step is allowed, and takes it if so.
fn Model.apply(edit self, step: Step) -> Bool {
  match step {
    :ask(who) if @position(who) is none and @wishes[who] is not :open(_, _) =>
      @wishes[who] = @current_wish(who)
    :confirm(who) if @wishes[who] is :open(_, _) => @wishes[who] = @current_wish(who)
    :withdraw(who) if @wishes[who] is not :nothing => @wishes[who] = :nothing
    :decline(who) if @wishes[who] is :open(_, _) => @wishes[who] = :declined
    :join(who) if @position(who) is none => {
      if @wishes[who] is :open(_, _) and @wishes[who] != @current_wish(who) { return false }
      @holders.push((who, @weights[who]))
      @wishes[who] = :nothing
    }
    :resize(who, weight) => @weights[who] = weight
    :collect(who) if @position(who) is not none and not @paid_in_full.has(names[who]) =>
      @paid_in_full.push(names[who])
    :pay_out(who) =>
      @paid_out[who] = @refunds(who).filter(it => @paid_in_full.has(it.0)).sum(it => it.1)
    :crash => {}
    else => return false
  }

  true
}

data Site { archive: Archive, score_id: Text, company_ids: List<Text>, managers: List<TestClient> }

fn Site.new() -> Site {
  archive = Archive()
  delta = add_company(archive.archivist, "Delta", 7)
  company_ids: List<Text> = [archive.alder, archive.cedar, archive.birch, delta]
  invite_strangers(archive.archivist, company_ids)
  Site {
    score_id: add_score(archive.archivist, "Raymonda", "1,000.01", archive.alder),
    managers: List.filled_by(
      4,
      who => add_manager(archive.archivist, "manager{who}", company_ids[who]),
    ),
    company_ids,
    archive,
  }
}

// Invites a second manager for each company, an archivist and an admin. None of them accepts.
fn invite_strangers(admin: TestClient, company_ids: [Text]) {
  for who, id in company_ids {
    admin.send(Server.managers.invite(id, "Stranger", "stranger{who}@example.com"))
  }

  admin.send(Server.people.invite("Stranger", "stranger4@example.com", :archivist))
  admin.send(Server.people.invite("Stranger", "stranger5@example.com", :admin))
  wait(2s)
}

fn expect_no_stray_mail(since: Checkpoint) {
  for number in 0..6 { expect mails_to("stranger{number}", since) == [] }
}

// What's on the manager's screen. Where that has no offer or no request, they make one up.
fn Site.shown_to(self, who: Who) -> (Seen<Offer>, RequestId) {
  (company_id, score_id) = (@company_ids[who], @score_id)
  no_request = RequestId { company_id, score_id, asked_at: Moment.epoch() }
  match @managers[who].send(Server.catalog.one(score_id)).entry.standing {
    :offered(offer) => (Seen.of(offer), no_request)
    :requested(request) => (Seen.of(request.offer), request.id)
    else => (
      Seen.of(Offer { company_id, score_id, quote: Quote { position: 9, weight: 1, price: 1 } }),
      no_request,
    )
  }
}

fn Site.apply(self, step: Step) {
  archivist = @archive.archivist
  match step {
    :ask(who) => @managers[who].send(Server.requests.ask(@shown_to(who).0, ""))
    :confirm(who) => @managers[who].send(Server.requests.confirm(@shown_to(who).0))
    :withdraw(who) => @managers[who].send(Server.requests.withdraw(@shown_to(who).1))
    :decline(who) => archivist.send(Server.requests.decline(@shown_to(who).1, "No."))
    :join(who) => {
      shown = archivist.send(Server.places.preview(@company_ids[who], @score_id)).joining
        else Joining { offer: @shown_to(who).0.value, request: none }
      archivist.send(Server.places.record(Seen.of(shown), day("2027-03-01")))
    }
    :resize(who, weight) => @archive.set_weight(@company_ids[who], weight)
    :collect(who) => @archive.collect(@company_ids[who], score: @score_id)
    :pay_out(who) => {
      payees = archivist.send(Server.payouts.list()).payees.filter(it => it.company == names[who])
      archivist.send(
        Server.payouts.mark_paid(payees.flat_map(it => it.refunds.map(line => line.id)))
      )
    }
    :crash => {
      kill()
      start([])
    }
  }
}

fn Site.expect_figures(self, model: Model, who: Who) {
  page = @managers[who].send(Server.catalog.one(@score_id))
  count = model.holders.size
  if model.position(who) is some(own) {
    expect page.entry.standing == :holding(model.net_costs(count)[own])
    expect page.holders.map(it => (it.name, Int(it.weight)))
      == model.holders.map(it => (names[it.0], it.1))
    expect page.history == List.filled_by(count, i => model.net_costs(i + 1))
  } else {
    expect @shown_to(who).0.value.quote.price == model.price(who)
    expect page.holders.is_empty() and page.history.is_empty()
  }

  stages: List<Stage> = match model.wishes[who] {
    :nothing => []
    :declined => [:declined("No.")]
    wish => if wish == model.current_wish(who) { [:ready] } else { [:requoted] }
  }

  expect @managers[who].send(Server.requests.list()).map(it => it.stage) == stages

  refunds = @managers[who].send(Server.statement.own())?.refunds else []
  expect refunds.map(it => (it.payer, it.amount)) == model.refunds(who)
  expect refunds.filter(it => it.status.marked_at() is not none).sum(it => it.amount)
    == model.paid_out[who]
}

// How the mail to the company's manager begins, if the step from `was` to `now` calls for one.
fn managers_mail(was: Model, now: Model, who: Who) -> Text? {
  if now.position(who) != was.position(who) {
    return "You have joined Raymonda at {dollars(was.price(who))}."
  }

  if now.refunds(who) != was.refunds(who) {
    (payer, amount) = now.refunds(who)[0]
    return "{payer} has joined Raymonda, and you get back {dollars(amount)}."
  }

  if now.paid_in_full.has(names[who]) != was.paid_in_full.has(names[who]) {
    own = now.position(who) else panic("it has joined")
    return "We received {dollars(now.net_costs(own + 1)[own])} for Raymonda"
  }

  match (was.wishes[who], now.wishes[who]) {
    (:open(_, _), :declined) => "Your request for a place in Raymonda was declined."
    (:open(_, _), :open(_, _)) if now.current_wish(who) != was.current_wish(who) => {
      change = if now.is_ready(who) { "back at" } else { "now" }
      "Your price for Raymonda is {change} {dollars(now.price(who))}"
    }
    else => none
  }
}

fn expect_mail(was: Model, now: Model, since: Checkpoint) {
  wait(2s)
  var newly_ready = List<Text>()
  for who in 0..4 {
    mails = mails_to("manager{who}", since)
    match managers_mail(was, now, who) {
      some(opening) => expect mails.size == 1 and mails[0].starts_with(opening)
      none => expect mails == []
    }

    if now.is_ready(who) and not was.is_ready(who) {
      price = dollars(now.price(who))
      newly_ready.push("{names[who]} has requested a place in Raymonda at {price}.")
    }
  }

  expect mails_to("admin", since) == newly_ready
  expect_no_stray_mail(since)
}

fn compare(steps: [Step]) {
  play(() => {
    site = Site()
    var model = Model {}
    for step in steps {
      (was, since) = (copy model, checkpoint())
      if model.apply(step) {
        site.apply(step)
      } else {
        has_no_place = step is :collect(who) and model.position(who) is none
        expect site.apply(step) fails e
          and e.kind == if has_no_place { :not_found } else { :invalid }
      }

      for who in 0..4 { site.expect_figures(model, who) }
      expect_mail(was, model, since)
    }
  })
}

test "the server agrees with a plain model" (steps: Steps) with scenarios {
  set_time_limit(2m)
  compare(steps)
}

test "the server agrees with the model as every company is quoted again and joins" with scenarios {
  compare([
    :ask(1), :ask(2), :ask(3), :join(1), :join(2), :pay_out(0), :collect(1), :pay_out(0),
    :confirm(2), :resize(2, 1_000), :join(2), :confirm(2), :join(2), :decline(3), :crash,
    :withdraw(3), :join(3), :collect(3), :pay_out(1), :collect(2), :pay_out(1),
  ])
}

// Generated weights seldom repeat.
test "the server agrees with the model as a weight changes and changes back" with scenarios {
  compare([
    :ask(1), :resize(1, 20), :resize(1, 200), :resize(1, 20), :confirm(1), :resize(1, 5),
    :confirm(1), :resize(1, 20), :resize(1, 5), :join(2), :resize(1, 20), :resize(1, 5),
    :decline(1), :resize(1, 20),
  ])
}

// ## Mail that's held up

fn expect_late_mail(model: Model, since: Checkpoint) {
  var ready = List<Text>()
  for who in 0..4 {
    (mails, price) = (mails_to("manager{who}", since), dollars(model.price(who)))
    expect mails.count(mail => mail.contains("you get back")) == model.refunds(who).size

    quotes = mails.filter(mail => mail.starts_with("Your price"))
    if model.is_ready(who) {
      expect quotes.all(mail => mail.contains("is back at {price}"))
      ready.push("{names[who]} has requested a place in Raymonda at {price}.")
    } else if model.wishes[who] is :open(_, _) {
      expect not quotes.is_empty() and quotes.all(mail => mail.contains("is now {price}"))
    } else {
      expect quotes == []
    }
  }

  archivists = mails_to("admin", since)
  expect archivists.all(mail => ready.has(mail)) and ready.all(mail => archivists.has(mail))
  expect_no_stray_mail(since)
}

fn compare_after_outage(steps: [Step]) {
  play(() => {
    site = Site()
    var model = Model {}
    set_peer("smtp", :down)
    for step in steps {
      if model.apply(step) { site.apply(step) }
    }

    set_peer("smtp", :ok)
    since = checkpoint()
    wait(15m)
    expect_late_mail(model, since)
  })
}

test "late mail says only what's still true, and leaves nobody waiting" (steps: Steps)
    with scenarios {
  set_time_limit(2m)
  compare_after_outage(steps)
}

test "late mail is true of requests that have ended, wait, or are ready again" with scenarios {
  compare_after_outage([
    :ask(1), :ask(2), :ask(3), :resize(1, 9), :confirm(1), :join(1), :crash, :resize(2, 50),
    :confirm(3), :resize(3, 70), :resize(3, 7),
  ])
}
