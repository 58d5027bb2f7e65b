// Who is calling, and which tables they may reach. A statement takes each table from one of these
// functions, so a handler can't write without the role and the lock that the table needs.

import error
import json { Json }
import keys
import sql { Row, Rows }
import server/auth
import server/db { Tx }
import server/http { SignedIn }
import server/row
import server/tables
import server/verbs

// ## Callers

// In order of rank. Each role may do all that the ones before it may.
pub type Role = kitchen | office | director
pub Role is Json
pub Role is Row

// The first migration adds this account, which is a director's.
const admin_id = 1

// `token_hash` is that of the stored token that they sent. It's none for the admin's token, which
// is a setting.
pub type Identity { account_id: Int, token_hash: [u8; 32]? }

pub type Router = http.Router<Identity>

data TokenOwner is Row { id: Int, role: Role }

pub fn sign_in(request: http.SignInRequest, admin_token: keys.Key) -> auth.SignIn<Identity> {
  proof = auth.verify_key("ADMIN_TOKEN", request.bearer(), admin_token) catch e {
    return auth.key_unavailable(e)
  }

  if proof is not none {
    admin = Identity { account_id: admin_id, token_hash: none }
    return auth.by_proof_lookup_with_id(proof, _ => :found(admin, Int(Role.director)), id_of)
  }

  auth.by_hash_with_id(request.bearer(), hash => {
    owner = Accounts.whole().find_by_token<TokenOwner>("token_hash", hash) else return :unknown
    :found(Identity { account_id: owner.id, token_hash: hash }, Int(owner.role))
  }, id_of)
}

fn id_of(identity: Identity) -> Text { "{identity.account_id}" }

// Shows that this transaction holds the district's lock, and that its caller's token still works.
// Writes take turns, so what a handler has read is still true when it commits, whichever copy of
// the server the other writes go to.
//
// A caller that takes a turn has to say `never_refuses`, which leaves its `role` in force.
// Otherwise the library may also admit it ahead of the body, in a transaction that can't take a
// lock. `sign_in` has checked the token by then, so nothing is lost by skipping that.
pub check Turn {}

fn take_turn(edit tx: Tx, identity: Identity) -> Turn {
  _ = row.required(tx.one<Int>("select id from {District.rows()} for update"))

  // The token may have been revoked while the request waited for its body or for the lock.
  if identity.token_hash is some(hash) {
    _ = tx.one<Int>("select id from {Accounts.whole().shared()} where token_hash = {hash}")
      else fail error.new(401, code: "token_revoked")
  }

  Turn {}
}

// Anyone who's signed in, whose turn it is to write.
pub check Kitchen { pub turn: Turn, pub account_id: Int }

pub Kitchen is verbs.Caller<Identity> {
  checks = ["kitchen"]
  never_refuses = true

  fn admit(take by: SignedIn<Identity>, _given: (), edit tx: Tx) -> Kitchen {
    Kitchen { turn: take_turn(edit tx, by.id), account_id: by.id.account_id }
  }
}

// Someone in the office, or a director, whose turn it is to write.
pub check Office { pub turn: Turn }

pub Office is verbs.Caller<Identity> {
  checks = ["office"]
  role = Int(Role.office)
  never_refuses = true

  fn admit(take by: SignedIn<Identity>, _given: (), edit tx: Tx) -> Office {
    Office { turn: take_turn(edit tx, by.id) }
  }
}

// A director whose turn it is to write.
pub check Director { turn: Turn }

pub Director is verbs.Caller<Identity> {
  checks = ["director"]
  role = Int(Role.director)
  never_refuses = true

  fn admit(take by: SignedIn<Identity>, _given: (), edit tx: Tx) -> Director {
    Director { turn: take_turn(edit tx, by.id) }
  }
}

// A caller who only reads takes no turn.
pub type KitchenReading = SignedIn<Identity>
pub type DirectorReading = verbs.HasRole<Identity, 2>
expect Int(Role.office) == 1 and Int(Role.director) == 2

pub check OfficeReading {}

pub OfficeReading is verbs.Caller<Identity> {
  checks = []
  role = Int(Role.office)
  never_refuses = true

  fn admit(take _by: SignedIn<Identity>, _given: (), edit _tx: verbs.NoDatabase) -> OfficeReading {
    OfficeReading {}
  }
}

// A writer may read what their role may.
pub fn Office.reader(self) -> OfficeReading { OfficeReading {} }
pub fn Director.reader(self) -> OfficeReading { OfficeReading {} }

// ## Tables
// The whole district shares its rows. A plain function reads a table, and a caller's method
// writes it.

pub type Writable<T> = sql.Writable<T, sql.Everyone>

type District {}
District is tables.Shared { name = "district" }

pub type Accounts {}

Accounts is tables.OfMember {
  name = "account"
  member_column = "id"
}

pub fn accounts(_: DirectorReading) -> Rows<Accounts> { Accounts.whole().shared().read_only() }
pub fn Director.accounts(self) -> Writable<Accounts> { Accounts.whole().shared() }

pub type Processors {}
Processors is tables.Shared { name = "processor" }
pub fn processors() -> Rows<Processors> { Processors.rows().read_only() }
pub fn Office.processors(self) -> Writable<Processors> { Processors.rows() }

pub type Distributors {}
Distributors is tables.Shared { name = "distributor" }
pub fn distributors() -> Rows<Distributors> { Distributors.rows().read_only() }
pub fn Office.distributors(self) -> Writable<Distributors> { Distributors.rows() }

pub type Ingredients {}
Ingredients is tables.Shared { name = "ingredient" }
pub fn ingredients() -> Rows<Ingredients> { Ingredients.rows().read_only() }
pub fn Office.ingredients(self) -> Writable<Ingredients> { Ingredients.rows() }

pub type Products {}
Products is tables.Shared { name = "product" }
pub fn products() -> Rows<Products> { Products.rows().read_only() }
pub fn Office.products(self) -> Writable<Products> { Products.rows() }

pub type Agreements {}
Agreements is tables.Shared { name = "agreement" }
pub fn agreements() -> Rows<Agreements> { Agreements.rows().read_only() }
pub fn Office.agreements(self) -> Writable<Agreements> { Agreements.rows() }

pub type Contents {}
Contents is tables.Shared { name = "content" }
pub fn contents() -> Rows<Contents> { Contents.rows().read_only() }
pub fn Office.contents(self) -> Writable<Contents> { Contents.rows() }

pub type Orders {}
Orders is tables.Shared { name = "purchase_order" }
pub fn orders() -> Rows<Orders> { Orders.rows().read_only() }
pub fn Office.orders(self) -> Writable<Orders> { Orders.rows() }

pub type OrderLines {}
OrderLines is tables.Shared { name = "order_line" }
pub fn order_lines() -> Rows<OrderLines> { OrderLines.rows().read_only() }
pub fn Office.order_lines(self) -> Writable<OrderLines> { OrderLines.rows() }

pub type Donations {}
Donations is tables.Shared { name = "donation" }
pub fn donations() -> Rows<Donations> { Donations.rows().read_only() }
pub fn Office.donations(self) -> Writable<Donations> { Donations.rows() }

pub type Transfers {}
Transfers is tables.Shared { name = "transfer" }
pub fn transfers() -> Rows<Transfers> { Transfers.rows().read_only() }
pub fn Office.transfers(self) -> Writable<Transfers> { Transfers.rows() }

pub type Receipts {}
Receipts is tables.Shared { name = "receipt" }
pub fn receipts() -> Rows<Receipts> { Receipts.rows().read_only() }
pub fn Kitchen.receipts(self) -> Writable<Receipts> { Receipts.rows() }
pub fn Office.receipts(self) -> Writable<Receipts> { Receipts.rows() }

pub type ReceiptLines {}
ReceiptLines is tables.Shared { name = "receipt_line" }
pub fn receipt_lines() -> Rows<ReceiptLines> { ReceiptLines.rows().read_only() }
pub fn Kitchen.receipt_lines(self) -> Writable<ReceiptLines> { ReceiptLines.rows() }

pub type Returns {}
Returns is tables.Shared { name = "case_return" }
pub fn returns() -> Rows<Returns> { Returns.rows().read_only() }
pub fn Kitchen.returns(self) -> Writable<Returns> { Returns.rows() }
pub fn Office.returns(self) -> Writable<Returns> { Returns.rows() }

pub type Entries {}
Entries is tables.Shared { name = "entry" }
pub fn entries() -> Rows<Entries> { Entries.rows().read_only() }
pub fn Turn.entries(self) -> Writable<Entries> { Entries.rows() }

pub type Invoices {}
Invoices is tables.Shared { name = "invoice" }
pub fn invoices(_: OfficeReading) -> Rows<Invoices> { Invoices.rows().read_only() }
pub fn Office.invoices(self) -> Writable<Invoices> { Invoices.rows() }

pub type InvoiceLines {}
InvoiceLines is tables.Shared { name = "invoice_line" }
pub fn invoice_lines(_: OfficeReading) -> Rows<InvoiceLines> { InvoiceLines.rows().read_only() }
pub fn Office.invoice_lines(self) -> Writable<InvoiceLines> { InvoiceLines.rows() }

pub type Claims {}
Claims is tables.Shared { name = "claim" }
pub fn claims(_: OfficeReading) -> Rows<Claims> { Claims.rows().read_only() }
pub fn Office.claims(self) -> Writable<Claims> { Claims.rows() }

pub type ClaimLines {}
ClaimLines is tables.Shared { name = "claim_line" }
pub fn claim_lines(_: OfficeReading) -> Rows<ClaimLines> { ClaimLines.rows().read_only() }
pub fn Office.claim_lines(self) -> Writable<ClaimLines> { ClaimLines.rows() }

pub type WriteOffs {}
WriteOffs is tables.Shared { name = "write_off" }
pub fn write_offs(_: OfficeReading) -> Rows<WriteOffs> { WriteOffs.rows().read_only() }
pub fn Director.write_offs(self) -> Writable<WriteOffs> { WriteOffs.rows() }

pub type Reports {}
Reports is tables.Shared { name = "report" }
pub fn reports(_: OfficeReading) -> Rows<Reports> { Reports.rows().read_only() }
pub fn Office.reports(self) -> Writable<Reports> { Reports.rows() }

pub type ReportLines {}
ReportLines is tables.Shared { name = "report_line" }
pub fn report_lines(_: OfficeReading) -> Rows<ReportLines> { ReportLines.rows().read_only() }
pub fn Office.report_lines(self) -> Writable<ReportLines> { ReportLines.rows() }

pub type ReportDraws {}
ReportDraws is tables.Shared { name = "report_draw" }
pub fn report_draws(_: OfficeReading) -> Rows<ReportDraws> { ReportDraws.rows().read_only() }
pub fn Office.report_draws(self) -> Writable<ReportDraws> { ReportDraws.rows() }

pub type ReportBalances {}
ReportBalances is tables.Shared { name = "report_balance" }

pub fn report_balances(_: OfficeReading) -> Rows<ReportBalances> {
  ReportBalances.rows().read_only()
}

pub fn Office.report_balances(self) -> Writable<ReportBalances> { ReportBalances.rows() }
