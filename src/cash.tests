// Receipts, payouts and setting off against a plain model, which is written from NOTES.md and
// shares no code with the server. Alder is company 0, Birch 1 and Cedar 2.
import calls { Seen }
import time
import extra/data_table { Query }
import server/scenarios { TestClient, checkpoint, kill, start, wait }
import ../share/money { dollars }
import ./archive { Archive }
import ./catalog
import ./desk
import ./helpers { add_manager, add_score, day, mails_to }
import ./main { play }
import ./payouts
import ./statement { ReceiptId, RefundId, Statement }
import ./receipts

const titles: List<Text> = ["Giselle", "Raymonda"]

data Joining { who: Int, score: Int, price: Int, date: Str }
data Earning { who: Int, joining: Int, amount: Int }

// Cedar paid $12,000 for Raymonda, so each company both owes and earns.
const joinings = [
  Joining { who: 1, score: 0, price: 15_000_00, date: "2027-02-01" },
  Joining { who: 2, score: 0, price: 20_000_00, date: "2027-02-10" },
  Joining { who: 1, score: 1, price: 4_000_00, date: "2027-03-01" },
  Joining { who: 0, score: 1, price: 6_000_00, date: "2027-03-01" },
]

const earnings = [
  Earning { who: 0, joining: 0, amount: 15_000_00 },
  Earning { who: 0, joining: 1, amount: 15_000_00 },
  Earning { who: 1, joining: 1, amount: 5_000_00 },
  Earning { who: 2, joining: 2, amount: 4_000_00 },
  Earning { who: 2, joining: 3, amount: 4_000_00 },
  Earning { who: 1, joining: 3, amount: 2_000_00 },
]

// The dates that an archivist may enter, of which the last is today.
const dates: List<Text> = [
  "2027-02-15", "2027-03-05", "2027-02-10", "2027-03-01", "2027-02-01", "2027-01-15", "2027-03-10",
]

type Day = Int where 0 <= it <= 6
type Place = Int where 0 <= it <= 3
type Refund = Int where 0 <= it <= 5
type Position = Int where 0 <= it <= 2
type Portion = rest | half | all_but_a_cent | a_cent_too_much

type Step =
  | receive(Place, Portion)
  | void(Place, Position)
  | pay_out(Refund)
  | set_off(Refund, Place)
  | undo(Refund)
  | use_date(Day)  // for the receipts and settings off that follow
  | crash

type Steps = List<Step> where it.size <= 24

data Entry { amount: Int, date: Text, set_off: Refund? = none, is_void: Bool = false }

// `sent` and `undone` give the number of the step that marked a refund as paid.
data Model {
  entries: List<List<Entry>> = [[], [], [], []],
  sent: Map<Int, Int> = Map(),
  undone: Map<Int, Int> = Map(),
  date: Text = "2027-03-10",
}

fn Model.owed(self, place: Int) -> Int {
  joinings[place].price - @entries[place].filter(it => not it.is_void).sum(it => it.amount)
}

fn Model.amount(self, place: Int, portion: Portion) -> Int {
  match portion {
    :rest => @owed(place)
    :half => @owed(place) / 2
    :all_but_a_cent => max(@owed(place) - 1, 0)
    :a_cent_too_much => @owed(place) + 1
  }
}

fn Model.set_off_by(self, refund: Int) -> (Int, Int)? {
  for place, entries in @entries {
    found = entries.find_where(it => it.set_off == refund and not it.is_void)
    if found is some(position) { return (place, position) }
  }

  none
}

fn Model.status(self, refund: Int) -> Text {
  if @sent.has(refund) { return "Paid out" }
  if @set_off_by(refund) is not none { return "Set off" }
  if @owed(earnings[refund].joining) == 0 { "Ready" } else { "Waiting" }
}

fn Model.refunds(self, status: Str) -> List<Earning> {
  List.filled_by(6, i => i).filter(i => @status(i) == status).map(i => earnings[i])
}

// What a company's manager may read of what a place owes.
fn Model.owed_as_told(self, place: Int, who: Int) -> Int? {
  is_earner = earnings.any(it => it.who == who and it.joining == place)
  if joinings[place].who == who or (is_earner and @owed(place) == 0) { @owed(place) } else { none }
}

// The first date on which a refund could be set against a place.
fn Model.earliest(self, refund: Int, place: Int) -> Text {
  payer = earnings[refund].joining
  limits = @entries[payer].filter(it => not it.is_void).map(it => it.date)
  (limits + [Text(joinings[place].date)]).max() else panic("it has one")
}

fn Model.may_set_off(self, refund: Int, place: Int) -> Bool {
  Earning { who, amount, .. } = earnings[refund]
  @status(refund) == "Ready" and who == joinings[place].who and amount <= @owed(place)
}

fn Model.gone(self) -> List<Earning> { @refunds("Paid out") + @refunds("Set off") }

fn Model.void(edit self, place: Int, position: Int) -> Bool {
  if @entries[place].get(position)?.is_void != false { return false }
  if @gone().any(it => it.joining == place) { return false }
  @entries[place][position].is_void = true
  true
}

// Returns whether the step is allowed, and takes it if so.
fn Model.apply(edit self, step: Step, number: Int) -> Bool {
  match step {
    :receive(place, portion) => {
      amount = @amount(place, portion)
      if amount < 1 or amount > @owed(place) or @date < joinings[place].date { return false }
      @entries[place].push(Entry { amount, date: @date })
    }
    :void(place, position) => return @void(place, position)
    :pay_out(refund) if @status(refund) == "Ready" => @sent[refund] = number
    :set_off(refund, place) if @may_set_off(refund, place) => {
      if @date < @earliest(refund, place) { return false }
      @entries[place].push(Entry { amount: earnings[refund].amount, date: @date, set_off: refund })
    }
    :undo(refund) => {
      if @set_off_by(refund) is some((place, position)) { return @void(place, position) }
      if @sent.swap_remove(refund) is some(marking) { @undone[refund] = marking }
    }
    :use_date(which) => @date = dates[which]
    :crash => {}
    else => return false
  }

  true
}

data Site {
  archivist: TestClient,
  company_ids: List<Text>,
  score_ids: List<Text>,
  managers: List<TestClient>,
}

fn Site.new() -> Site {
  archive = Archive.owing()
  raymonda = add_score(archive.archivist, "Raymonda", "12,000", archive.cedar)
  archive.join(archive.birch, score: raymonda)
  archive.join(archive.alder, score: raymonda)
  company_ids: List<Text> = [archive.alder, archive.birch, archive.cedar]
  Site {
    managers: List.filled_by(3, i => add_manager(archive.archivist, "manager{i}", company_ids[i])),
    archivist: archive.archivist,
    company_ids,
    score_ids: [archive.giselle, raymonda],
  }
}

fn Site.place_ids(self, place: Int) -> (Text, Text) {
  (@company_ids[joinings[place].who], @score_ids[joinings[place].score])
}

fn Site.refund_id(self, refund: Int) -> RefundId {
  (payer_id, score_id) = @place_ids(earnings[refund].joining)
  RefundId { company_id: @company_ids[earnings[refund].who], score_id, payer_id }
}

fn Site.shown(self, place: Int) -> Seen<receipts.Balance> {
  (company_id, score_id) = @place_ids(place)
  Seen.of(@archivist.send(Server.receipts.of_place(company_id, score_id)).balance)
}

fn Site.books(self, who: Int) -> Statement {
  @managers[who].send(Server.statement.own()) else panic("they manage a company")
}

fn Site.apply(self, model: Model, step: Step) {
  date = day(model.date)
  match step {
    :receive(place, portion) => {
      amount = dollars(model.amount(place, portion))
      @archivist.send(Server.receipts.record(@shown(place), amount, date, ""))
    }
    :void(place, position) => {
      (company_id, score_id) = @place_ids(place)
      @archivist.send(Server.receipts.void(ReceiptId { company_id, score_id, position }, "No."))
    }
    :pay_out(refund) => @archivist.send(Server.payouts.mark_paid([@refund_id(refund)]))
    :set_off(refund, place) =>
      @archivist.send(Server.receipts.set_off(@shown(place), @refund_id(refund), date, ""))
    :undo(refund) => {
      id = @refund_id(refund)
      marked_at =
        @books(earnings[refund].who).refunds.first_where(it => it.id == id)?.status.marked_at()
      @archivist.send(Server.payouts.mark_owed(id, marked_at else Moment.epoch()))
    }
    :use_date(_) => {}
    :crash => {
      kill()
      start([])
    }
  }
}

fn Site.expect_books(self, model: Model) {
  books = List.filled_by(3, who => @books(who))
  for refund, earning in earnings {
    line = books[earning.who].refunds.first_where(it => it.id == @refund_id(refund))
    expect line?.amount == earning.amount and line?.status.label() == model.status(refund)
    set_off_on: time.Date? = if line?.status is some(:set_off(_, date)) { date } else { none }
    expect set_off_on == model.set_off_by(refund)
      .map(((place, position)) => day(model.entries[place][position].date))
  }

  for place, joining in joinings {
    (own, title) = (books[joining.who], titles[joining.score])
    expect own.holdings.first_where(it => it.title == title)?.owed == model.owed(place)
    lines = own.receipts.filter(it => it.title == title).reversed()
    expect lines.map(it => (it.amount, it.is_set_off, it.void_reason is not none))
      == model.entries[place]
        .sorted_by(it => it.date)
        .map(it => (it.amount, it.set_off is not none, it.is_void))
  }

  // Whatever the model says, no more cash has gone than has come.
  cash_in =
    books.flat_map(it => it.receipts).filter(it => not it.is_set_off and it.void_reason is none)
  cash_out = books.flat_map(it => it.refunds).filter(it => it.status is :paid_out(_))
  held = @archivist.send(Server.desk.summary()).held
  expect held == cash_in.sum(it => it.amount) - cash_out.sum(it => it.amount) and held >= 0
}

fn Site.expect_lists(self, model: Model) {
  owed = List.filled_by(4, place => model.owed(place))
  ready = model.refunds("Ready").sum(it => it.amount)
  summary = @archivist.send(Server.desk.summary())
  expect (summary.owed, summary.ready) == (owed.sum(), ready)
  expect @archivist.send(Server.receipts.list(Query {})).rows.map(it => it.owed)
    == owed.filter(it => it > 0)
  expect @archivist.send(Server.payouts.list()).payees
      .flat_map(it => it.refunds)
      .sum(it => it.amount)
    == ready
}

// `starts` has the time at which each step began.
fn Site.expect_warnings(self, model: Model, starts: [Int]) {
  var offers = @archivist.send(Server.payouts.list()).payees.flat_map(it => it.refunds)
  for place in 0..4 {
    (company_id, score_id) = @place_ids(place)
    offers.append(@archivist.send(Server.receipts.of_place(company_id, score_id)).ready_refunds)
  }

  for refund in 0..6 {
    for offer in offers.filter(it => it.id == @refund_id(refund)) {
      marking = offer.marked_before.map(moment => starts.count(start => start <= moment.ms()) - 1)
      expect marking == model.undone.get(refund)
    }
  }
}

// Each score has its first company, and then two of the joinings.
fn Site.expect_ledgers(self, model: Model) {
  for score, id in @score_ids {
    places: List<Int> = [2 * score, 2 * score + 1]
    holders = @archivist.send(Server.catalog.one(id)).holders
    expect holders.map(it => it.owed) == [some(0)] + places.map(place => some(model.owed(place)))
    expect holders[1..].map(it => it.price) == places.map(place => joinings[place].price)
    for holder in holders {
      earned =
        earnings.filter(it => @company_ids[it.who] == holder.company_id and places.has(it.joining))
      expect holder.refunded == earned.sum(it => it.amount)
      expect holder.net_cost == holder.price - holder.refunded
    }

    for who, manager in @managers {
      expect manager.send(Server.catalog.one(id)).holders.map(it => it.owed)
        == [some(0)] + places.map(place => model.owed_as_told(place, who))
    }
  }
}

fn compare(steps: [Step]) {
  play(() => {
    site = Site()
    var model = Model {}, starts = List<Int>()
    for number, step in steps {
      (was, since) = (copy model, checkpoint())
      starts.push(since.at)
      if model.apply(step, number) {
        site.apply(was, step)
      } else {
        expect site.apply(was, step) fails e and e.kind is :invalid | :not_found
        if step is :set_off(refund, place) and was.may_set_off(refund, place) {
          expect site.apply(was, step) fails e
            and e.message.ends_with(" {was.earliest(refund, place)}.")
        }
      }

      wait(2s)
      site.expect_books(model)
      site.expect_lists(model)
      site.expect_warnings(model, starts)
      site.expect_ledgers(model)
      for who in 0..3 {
        changed = List
          .filled_by(4, i => i)
          .filter(i => joinings[i].who == who and model.owed(i) != was.owed(i))
        expect mails_to("manager{who}", since)
            .map(mail => Text(mail.cut_text("After that, ").1 else ""))
          == changed.map(i => "you owe {dollars(model.owed(i))} for it.")
      }
    }
  })
}

// Random steps seldom pay a price in full, so two places begin that way.
test "the money agrees with a plain model" (paid: (Place, Place), steps: Steps) with scenarios {
  set_time_limit(2m)
  opening: List<Step> = [:receive(paid.0, :rest), :receive(paid.1, :rest)]
  compare(opening + steps)
}

test "a chain of settings off across scores is only undone from its end" with scenarios {
  compare([
    :receive(3, :rest), :set_off(5, 2), :receive(2, :all_but_a_cent), :set_off(3, 1),
    :receive(2, :rest), :set_off(3, 1), :set_off(4, 1), :receive(1, :rest), :set_off(2, 0),
    :pay_out(1), :crash, :undo(5), :void(3, 0), :undo(3), :undo(2), :void(1, 0), :undo(1),
    :void(1, 0), :void(2, 0), :set_off(5, 0), :void(2, 0), :undo(5), :undo(4), :void(3, 0),
  ])
}

// Random steps seldom undo a payout, so these are all about Birch's two refunds.
type Turn = pay_out(Bool) | set_off(Bool) | undo(Bool) | crash
type Turns = List<Turn> where it.size <= 12

fn birchs_refund(is_from_cedar: Bool) -> Refund {
  if is_from_cedar { 2 } else { 5 }
}

test "each offer warns of its refund's latest undone marking" (turns: Turns) with scenarios {
  set_time_limit(2m)
  opening: List<Step> = [:receive(1, :rest), :receive(3, :rest), :pay_out(2)]
  compare(
    opening + turns.map(turn => match turn {
      :pay_out(which) => Step.pay_out(birchs_refund(which))
      :set_off(which) => Step.set_off(birchs_refund(which), 0)
      :undo(which) => Step.undo(birchs_refund(which))
      :crash => Step.crash
    })
  )
}

// Cedar pays for Giselle in two parts, after one that's voided, and Birch tries each date in turn.
test "a refund is set off from just the earliest date" (paid: (Day, Day, Day)) with scenarios {
  set_time_limit(2m)
  var steps: List<Step> = [
    :use_date(paid.0), :receive(1, :half), :void(1, 0), :use_date(paid.1),
    :receive(1, :half), :use_date(paid.2), :receive(1, :rest),
  ]
  for which in 0..=6 { steps.append([:use_date(which), :set_off(2, 0), :undo(2)]) }
  compare(steps)
}
