// The rows that the server saves. A form shows the message that follows each `where`.
import json { Json }
import time
import unicode
import server/store
import ../share/money { Amount, Cents }
import ../share/notation { Notation }
import ../share/shares { Weight }
import ./ledger { Ledger, Quote }

pub type Name = Text
  where not it.is_blank() and it.char_count() <= 100, "Enter a name of up to 100 characters."

pub type ShortText = Text where it.char_count() <= 100, "Keep this to 100 characters."
pub type Note = Text where it.char_count() <= 1_000, "Keep this to 1,000 characters."

pub type Title = Text
  where not it.is_blank() and it.char_count() <= 100, "Enter a title of up to 100 characters."

// ## Keys
// Saved data has these as tuples, so their parts have no names. Take a key apart to read it.

// (company_id, score_id): a company's place in a score, or the one that it has asked for.
pub type PlaceKey = (Text, Text)

// (company_id, score_id, position): one of a place's receipts, counting from 0.
pub type ReceiptKey = (Text, Text, Size)

// (company_id, score_id, payer_id): what a place gets back from a latecomer's price.
pub type RefundKey = (Text, Text, Text)

// The place that a receipt is for.
pub fn receipts_place(key: ReceiptKey) -> PlaceKey {
  (company_id, score_id, _) = key
  (company_id, score_id)
}

// The place of the latecomer whose price a refund comes from.
pub fn payers_place(key: RefundKey) -> PlaceKey {
  (_, score_id, payer_id) = key
  (payer_id, score_id)
}

// ## Invitations

// Who last sent an invitation, and their role's rank as they did.
pub data Sender { id: Text, role: Int }

pub data SenderIndexes { sender: store.Index<Text> }

pub SenderIndexes is store.Indexes<Text, Sender> {
  fn add_keys(edit self, _invitee_id: Text, sender: Sender) { @sender.add(sender.id) }
}

// ## Companies

pub data Company { name: Name, city: ShortText, weight: Weight }

pub data CompanyIndexes { name: store.Index<Text> }

// A rule keeps names apart. A unique index would stop the server from starting, if two saved names
// were only told apart by an older `name_key`.
pub CompanyIndexes is store.Indexes<Text, Company> {
  fn add_keys(edit self, _id: Text, company: Company) { @name.add(company.name_key()) }
}

// Two names are the same if they differ only in capitals, spacing or invisible characters.
pub fn Company.name_key(self) -> Text {
  visible = unicode.split_where(@name, unicode.is_default_ignorable).join("")
  unicode.name_key(unicode.words(visible).join(" "))
}

pub data ManagerIndexes { company: store.Index<Text> }

pub ManagerIndexes is store.Indexes<Text, Text> {
  fn add_keys(edit self, _user_id: Text, company_id: Text) { @company.add(company_id) }
}

// ## Scores

// What the catalog says about a score. Unlike its cost, any of this can be corrected.
pub data ScoreDetails {
  title: Title,
  choreographer: ShortText,
  notation: Notation = :benesh,
  notator: ShortText,
  about: Note,
}

pub data Score { details: ScoreDetails, ledger: Ledger }

// ## Requests

// A company's request for a place. It's removed when the company joins or withdraws it. `quote` is
// the one that its manager last agreed to, and `refusal` is the archivist's reason for declining.
pub data Request {
  quote: Quote,
  note: Note,
  asked_by: Text,
  asked_at: Moment,
  refusal: Note? = none,
}

pub fn Request.is_open(self) -> Bool { @refusal is none }

// An open request's current price, and whether its manager has agreed to that quote.
pub data Progress { price: Cents, is_ready: Bool }

pub Progress is Json

pub data RequestIndexes { score: store.Index<Text> }

pub RequestIndexes is store.Indexes<PlaceKey, Request> {
  fn add_keys(edit self, key: PlaceKey, _request: Request) {
    (_, score_id) = key
    @score.add(score_id)
  }
}

// ## Receipts

// An archivist's word that money has come from a latecomer, or that one of its own refunds, which
// `set_off` then names, has been kept in place of that.
pub data Receipt {
  amount: Amount,
  date: time.Date,
  reference: ShortText,
  recorded_by: Text,
  recorded_at: Moment,
  set_off: RefundKey? = none,
  voiding: Voiding? = none,
} where amount > 0

pub data Voiding { reason: Note, voided_by: Text, voided_at: Moment }

// What the receipt counts for against its bill.
pub fn Receipt.worth(self) -> Amount {
  if @voiding is none { @amount } else { 0 }
}

// A latecomer's price, and its receipts in the order that they were recorded. They're added up with
// each change, which is cheap since a place has few.
pub data Bill { price: Amount, receipts: List<Receipt> = [] }
  where receipts.sum(receipt => receipt.worth()) <= price

pub fn Bill.owed(self) -> Cents { @price - @receipts.sum(receipt => receipt.worth()) }

pub fn Bill.with_receipt(self, receipt: Receipt) -> Bill {
  Bill { ..self, receipts: @receipts + [receipt] }
}

// Goes up with each change, so it tells a bill from one that has changed and changed back.
pub fn Bill.revision(self) -> Int {
  @receipts.size + @receipts.count(receipt => receipt.voiding is not none)
}

// ## Payouts

// An archivist's word that a refund has been sent to its company, or set off by this `receipt`.
pub data Payout { marked_by: Text, marked_at: Moment, receipt: ReceiptKey? = none }

pub data PayoutIndexes { payer: store.Index<PlaceKey> }

pub PayoutIndexes is store.Indexes<RefundKey, Payout> {
  fn add_keys(edit self, key: RefundKey, _payout: Payout) { @payer.add(payers_place(key)) }
}
