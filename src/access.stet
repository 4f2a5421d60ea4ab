// Who is calling, and which rows they may reach. A statement takes each table from one of these
// functions, and the library adds the owner's condition, so a handler can't forget it.

import error
import json { Json }
import keys
import sql { Row }
import server/auth
import server/db { Tx }
import server/http { SignedIn, Staff }
import server/row_ids
import server/tables
import server/verbs

// ## Callers

// In order of rank, since the library knows a role by its number.
pub type Role = contractor | driver | yard | office
pub Role is Json
pub Role is Row

pub type Office = Staff<Text>

// The first migration adds this account, which is in the office.
pub const admin_id = 1

data TokenOwner is Row { id: Int, role: Role }

// The admin's token is a setting. Every other is stored, as its hash.
pub fn sign_in(request: http.SignInRequest, admin_token: keys.Key) -> auth.SignIn<Text> {
  proof = auth.verify_key("ADMIN_TOKEN", request.bearer(), admin_token) catch e {
    return auth.key_unavailable(e)
  }

  if proof is not none {
    return auth.by_proof_lookup(proof, _ => :found("{admin_id}", Int(Role.office)))
  }

  auth.by_hash(request.bearer(), hash => {
    owner = Accounts.whole().find_by_token<TokenOwner>("token_hash", hash) else return :unknown
    :found("{owner.id}", Int(owner.role))
  })
}

fn account_id(caller_id: Str) -> Int {
  caller_id.to_int() else panic("sign_in gives each caller their account's id")
}

fn role_of(caller: SignedIn<Text>) -> Role { Role.all[caller.role] }

// Who a route is for. The office may do everything.
pub trait Duty { const roles: List<Role> }

pub type AnyRole {}
pub AnyRole is Duty { roles = [:contractor, :driver, :yard, :office] }

pub type Driver {}
pub Driver is Duty { roles = [:driver, :office] }

pub type Yard {}
pub Yard is Duty { roles = [:yard, :office] }

pub type Customer {}
pub Customer is Duty { roles = [:contractor, :office] }

pub type OfficeOnly {}
pub OfficeOnly is Duty { roles = [:office] }

// A site that the caller may see. Only this module can make one.
pub check Site { pub readonly id: Int, pub readonly caller_id: Int, pub readonly role: Role }

pub fn any_site(office: Office, id: Int) -> Site {
  Site { id, caller_id: account_id(office.id), role: :office }
}

// A driver, or someone in the yard or the office. They may see every site.
pub check Employee { caller_id: Int, role: Role }

pub fn employee(caller: SignedIn<Text>) -> Employee {
  if role_of(caller) is :contractor { fail error.forbidden() }
  Employee { caller_id: account_id(caller.id), role: role_of(caller) }
}

pub fn Employee.site(self, id: Int) -> Site { Site { id, caller_id: @caller_id, role: @role } }

pub fn Site.is_office(self) -> Bool { @role is :office }

// A caller who has the duty D at the site that the path names. Another contractor's site gets 404,
// as if it didn't exist. Only this module can make one, and only a route that reads can take one.
pub type At<D: Duty> { pub readonly site: Site }
  claim D.roles.has(@site.role)

// The same, for a route that writes. The site is locked until the commit, so its writes take turns
// on all copies of the server, and what one has checked is still true when it's saved.
pub type Editing<D: Duty> { pub readonly site: Site }
  claim D.roles.has(@site.role)

data SitePath { site: Int }

pub At<D: Duty> is verbs.Caller<Text> {
  checks = names_of_others(D.roles)
  may_write = false

  fn admit(take by: SignedIn<Text>, given: SitePath, edit tx: Tx) -> At<D> {
    At { site: find_site(edit tx, by, D.roles, given.site) }
  }
}

pub Editing<D: Duty> is verbs.Caller<Text> {
  checks = names_of_others(D.roles)

  fn admit(take by: SignedIn<Text>, given: SitePath, edit tx: Tx) -> Editing<D> {
    site = find_site(edit tx, by, D.roles, given.site)
    _ = error.found(tx.one<Int>("select id from {Sites.rows()} where id = {site.id} for update"))
    Editing { site }
  }
}

fn names_of_others(roles: [Role]) -> List<Str> {
  Role.all.filter(role => not roles.has(role)).map(role => role.name)
}

fn find_site(edit tx: Tx, by: SignedIn<Text>, roles: [Role], site_id: Int) -> Site {
  claim if succeeds { roles.has(result.role) }

  role = role_of(by)
  if not roles.has(role) { fail error.forbidden() }
  id = error.found(tx.one<Int>("select id from {visible_sites(by)} where id = {site_id}"))
  Site { id, caller_id: account_id(by.id), role }
}

// ## Tables

pub type Accounts {}

Accounts is tables.OfMember {
  name = "account"
  member_column = "id"
}

pub fn accounts(office: Office) -> sql.Writable<Accounts, sql.Everyone> {
  Accounts.whole().for_staff(office)
}

pub type Parts {}
Parts is tables.Shared { name = "part" }

pub Parts is row_ids.Table {
  Key = Int
  fn column() -> row_ids.Column { Parts.whole().ids_in("id") }
}

pub fn parts() -> sql.Rows<Parts> { Parts.rows().read_only() }
pub fn editable_parts(_: Office) -> sql.Writable<Parts, sql.Everyone> { Parts.rows() }

pub type Sites {}

Sites is tables.Shared {
  name = "site"
  fixed = ["contractor_id"]
}

pub Sites is row_ids.Table {
  Key = Int
  fn column() -> row_ids.Column { Sites.whole().ids_in("id") }
}

pub fn visible_sites(caller: SignedIn<Text>) -> sql.Rows<Sites> {
  all = Sites.rows().read_only()
  match role_of(caller) {
    :contractor => all.where("contractor_id = {account_id(caller.id)}")
    :driver | :yard | :office => all
  }
}

pub fn site_row(site: Site) -> sql.Rows<Sites> { Sites.rows().read_only().where("id = {site.id}") }
pub fn all_sites(_: Office) -> sql.Writable<Sites, sql.Everyone> { Sites.rows() }

pub type Tickets {}

Tickets is tables.Shared {
  name = "ticket"
  fixed = ["site_id", "kind", "date", "recorded_by"]
}

pub fn tickets(site: Site) -> sql.Rows<Tickets> {
  Tickets.rows().read_only().where("site_id = {site.id}")
}

pub fn editable_tickets(site: Site) -> sql.Writable<Tickets, sql.Everyone> {
  Tickets.rows().restrict_to("site_id = {site.id}")
}

// Those that haven't been voided.
pub fn live_tickets(site: Site) -> sql.Rows<Tickets> { tickets(site).where("voided_at is null") }

pub fn all_tickets(_: Employee) -> sql.Rows<Tickets> { Tickets.rows().read_only() }

// Every site's, for those who work through them.
pub fn uncounted_pickups(caller: SignedIn<Text>) -> sql.Rows<Tickets> {
  if role_of(caller) is :contractor { fail error.forbidden() }
  live = Tickets.rows().read_only().where("voided_at is null")
  Tickets.rows().read_only().where("""
    kind = 'pickup' and voided_at is null
    and not exists (select 1 from {live} counted where counted.pickup_id = ticket.id)
    """)
}

pub type TicketLines {}
TicketLines is tables.Shared { name = "ticket_line" }

pub fn ticket_lines(site: Site) -> sql.Writable<TicketLines, sql.Everyone> {
  TicketLines.rows().restrict_to("site_id = {site.id}")
}

// With `not in`, Postgres reads the voided tickets once, and doesn't search for each ticket's
// lines.
pub fn live_ticket_lines(site: Site) -> sql.Rows<TicketLines> {
  voided = tickets(site).where("voided_at is not null")
  TicketLines.rows()
    .read_only()
    .where("site_id = {site.id} and ticket_id not in (select id from {voided})")
}

pub type Batches {}
Batches is tables.Shared { name = "batch" }

pub fn batches(site: Site) -> sql.Writable<Batches, sql.Everyone> {
  Batches.rows().restrict_to("site_id = {site.id}")
}

pub type Invoices {}
Invoices is tables.Shared { name = "invoice" }

pub fn invoices(site: Site) -> sql.Rows<Invoices> {
  Invoices.rows().read_only().where("site_id = {site.id}")
}

pub fn editable_invoices(site: Site) -> sql.Writable<Invoices, sql.Everyone> {
  proved require site.role is :office

  Invoices.rows().restrict_to("site_id = {site.id}")
}

pub type InvoiceLines {}
InvoiceLines is tables.Shared { name = "invoice_line" }

pub fn invoice_lines(site: Site) -> sql.Rows<InvoiceLines> {
  InvoiceLines.rows().read_only().where("site_id = {site.id}")
}

pub fn editable_invoice_lines(site: Site) -> sql.Writable<InvoiceLines, sql.Everyone> {
  proved require site.role is :office

  InvoiceLines.rows().restrict_to("site_id = {site.id}")
}

pub type InvoiceParts {}
InvoiceParts is tables.Shared { name = "invoice_part" }

pub fn invoice_parts(site: Site) -> sql.Rows<InvoiceParts> {
  InvoiceParts.rows().read_only().where("site_id = {site.id}")
}

pub fn editable_invoice_parts(site: Site) -> sql.Writable<InvoiceParts, sql.Everyone> {
  proved require site.role is :office

  InvoiceParts.rows().restrict_to("site_id = {site.id}")
}
