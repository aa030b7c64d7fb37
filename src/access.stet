// Who is calling, and which rows they may reach. A statement takes each table from one of these
// functions, so a handler can't forget whose rows they are.
part access/missing_rows, access/turns

import error
import json { Json }
import keys
import sql { Row }
import server/auth
import server/db { Tx }
import server/http { MaybeStaff, SignedIn, Staff }
import server/marks
import server/slots
import server/tables
import server/verbs
import ./harness { Name, Point, Wire }

// ## Callers

// In order of rank, since the library knows a role by its number.
pub type Role = line_staff | engineer | admin
pub Role is Json
pub Role is Row

// Who has signed in, and with which token. The first admin's is a setting, so it has no hash.
pub type Caller { id: Text, token_hash: [u8; 32]? }

data Seat is Row { plant_id: Int? }

// Refuses a request during a restore, or if its token has ended. Otherwise returns the plant that
// the caller's account names. A request's transactions all begin here, except for the one in which
// `options.try_change` looks for a rival's edit.
fn begin_request(by: SignedIn<Caller>, edit tx: Tx) -> Int? {
  seat = lock_variants_and_find_seat(by, edit tx)
  check_whole(edit tx)
  confirm_account(by.id, seat)
}

// The lock keeps a restore from creating any table anew. The variants are the first that a restore
// locks, so the two can't deadlock. One statement does both jobs, to save each request a round
// trip.
fn lock_variants_and_find_seat(by: SignedIn<Caller>, edit tx: Tx) -> Seat? {
  hash = by.id.token_hash
  to_lock = Variants.readable_in(Accounts.tenants_of(by.owner()))
  tx.one<Seat>("""
    select plant_id
    from (select count(*) from {to_lock} where false) as locked, {Accounts.rows_naming(by.owner())}
    where token_hash = {hash}
    """)
}

// Returns the seat's plant. Sign-in comes before a request's body, which its client can hold back,
// so the token may have ended since. The first admin's can't, and has no seat.
fn confirm_account(caller: Caller, seat: Seat?) -> Int? {
  if caller.token_hash is none { return none }
  (seat else fail error.new(401, code: "token_ended")).plant_id
}

// An engineer or an admin, who both work across plants. The library's word for them is "staff",
// which has nothing to do with a plant's line staff.
pub check Engineer { staff: Staff<Caller> }

pub Engineer is verbs.Caller<Caller> {
  checks = []
  fn admit(take by: Staff<Caller>, _given: (), edit tx: Tx) -> Engineer {
    _ = begin_request(http.caller_of_staff(by), edit tx)
    Engineer { staff: by }
  }
}

// Anyone who has signed in, and the plant that their account names.
pub check User { by: MaybeStaff<Caller>, pub plant_id: Int? }

pub User is verbs.Caller<Caller> {
  checks = []
  fn admit(take by: MaybeStaff<Caller>, _given: (), edit tx: Tx) -> User {
    // Only an engineer or an admin has no plant.
    claim if succeeds { (result.plant_id is none) == (by.staff is not none) }

    plant_id = begin_request(by.caller, edit tx)
    if by.staff is not none { return User { by, plant_id: none } }
    if plant_id is none { fail error.forbidden() }
    User { by, plant_id }
  }
}

// The statements below already leave other plants' rows out, but no proof can see what a statement
// returns. So their rows are tested with this as well.
pub fn User.may_see(self, plant_id: Int) -> Bool { @plant_id is none or @plant_id == plant_id }

// Whether this is another plant than the user's own.
pub spec fn User.is_outsider_at(self, plant_id: Int) -> Bool {
  @plant_id is some(own) and own != plant_id
}

// Fails with 500 unless the user may see the plant of each of `rows`.
pub inline fn User.check_sees<T>(self, rows: [T], plant_of: fn(T) -> Int) {
  if not rows.all(each => @may_see(plant_of(each))) {
    fail error.other("a statement returned another plant's row")
  }
}

// Only admins manage accounts.
pub check Admin { engineer: Engineer }

pub Admin is verbs.Caller<Caller> {
  checks = ["admin"]
  role = Int(Role.admin)
  fn admit(take by: Staff<Caller>, _given: (), edit tx: Tx) -> Admin {
    _ = begin_request(http.caller_of_staff(by), edit tx)
    Admin { engineer: Engineer { staff: by } }
  }
}

// The id of whoever has ADMIN_TOKEN. Accounts are numbered from 1.
const first_admin_id: Str = "0"

data TokenOwner is Row { id: Int, role: Role }

// The first admin's token is a setting. Every other is stored, as its hash.
pub fn sign_in(request: http.SignInRequest, admin_token: keys.Key) -> auth.SignIn<Caller> {
  proof = auth.verify_key("ADMIN_TOKEN", request.bearer(), admin_token) catch e {
    return auth.key_unavailable(e)
  }

  if proof is not none {
    return auth.by_proof_lookup_with_id(
      proof,
      _ => :found(Caller { id: first_admin_id, token_hash: none }, Int(Role.admin)),
      caller => caller.id,
    )
  }

  auth.by_hash_with_id(
    request.bearer(),
    hash => {
      owner = Accounts.whole().find_by_token<TokenOwner>("token_hash", hash) else return :unknown
      :found(Caller { id: "{owner.id}", token_hash: hash }, Int(owner.role))
    },
    caller => caller.id,
  )
}

// The tenants are plants.
type InPlant {}
InPlant is auth.TenantKind { name = "plant" }

// An account lets its owner into the plant that it names.
pub type Accounts {}

Accounts is tables.OfTenant {
  Tenant = InPlant
  name = "account"
  tenant_column = "plant_id"
}

Accounts is tables.Admits { member_column = "id" }

pub fn editable_accounts(admin: Admin) -> sql.Writable<Accounts, sql.Everyone> {
  Accounts.whole().for_staff(admin.engineer.staff)
}

pub fn Admin.plants(self) -> sql.Rows<Plants> { editable_plants(@engineer).read_only() }

// ## A plant's rows

pub type Plants {}

Plants is tables.OfTenant {
  Tenant = InPlant
  name = "plant"
  tenant_column = "id"
}

pub fn editable_plants(engineer: Engineer) -> sql.Writable<Plants, sql.Everyone> {
  Plants.whole().for_staff(engineer.staff)
}

pub fn visible_plants(user: User) -> sql.Rows<Plants> {
  if user.by.staff is some(staff) { return Plants.whole().for_staff(staff).read_only() }
  Plants.readable_in(Accounts.tenants_of(user.by.caller.owner()))
}

pub type Lines {}

Lines is tables.OfTenant {
  Tenant = InPlant
  name = "line"
  tenant_column = "plant_id"
}

pub fn editable_lines(engineer: Engineer) -> sql.Writable<Lines, sql.Everyone> {
  Lines.whole().for_staff(engineer.staff)
}

pub fn visible_lines(user: User) -> sql.Rows<Lines> {
  if user.by.staff is some(staff) { return Lines.whole().for_staff(staff).read_only() }
  Lines.readable_in(Accounts.tenants_of(user.by.caller.owner()))
}

pub type Variants {}

Variants is tables.OfTenant {
  Tenant = InPlant
  name = "variant"
  tenant_column = "plant_id"
}

pub fn editable_variants(engineer: Engineer) -> sql.Writable<Variants, sql.Everyone> {
  Variants.whole().for_staff(engineer.staff)
}

pub fn visible_variants(user: User) -> sql.Rows<Variants> {
  if user.by.staff is some(staff) { return Variants.whole().for_staff(staff).read_only() }
  Variants.readable_in(Accounts.tenants_of(user.by.caller.owner()))
}

// ## The master list
// Only engineers may change it. It's read for any caller, to work out their tables, but it names
// every plant's lines, so only an engineer may be shown it. `sequence` keeps the order of a list.

pub data RevisionRow is Row { revision: Int, stamp: Text }
pub data OptionRow is Row { sequence: Int, name: Name }
pub data PointRow is Row { sequence: Int, is_splice: Bool, point: Point }
pub data WireRow is Row { sequence: Int, wire: Wire }

pub type Revision {}

Revision is tables.Unowned {
  name = "master"
  Public = RevisionRow
}

pub fn master_revision() -> sql.Rows<RevisionRow> { Revision.readable() }

// Shows that an engineer has raised the revision. The master list's rows can't be written without
// one, so no route can leave a cached table stale, or undo an edit that its caller hasn't seen.
pub check NewRevision { engineer: Engineer, pub number: Int, pub stamp: Text }

// Returns none unless the master list is at the revision that was `edited`, with the same stamp.
pub fn raise_revision(engineer: Engineer, edit tx: Tx, edited: RevisionRow) -> NewRevision? {
  raised = try tx.execute_one<RevisionRow>("""
    update {Revision.whole().for_staff(engineer.staff)} set revision = revision + 1
    where revision = {edited.revision} and stamp::text = {edited.stamp} returning revision, stamp
    """)
  NewRevision { engineer, number: raised.revision, stamp: raised.stamp }
}

pub type Options {}

Options is tables.Unowned {
  name = "master_option"
  Public = OptionRow
}

pub fn master_options(_: WholeList) -> sql.Rows<OptionRow> { Options.readable() }

pub fn editable_options(raised: NewRevision) -> sql.Writable<Options, sql.Everyone> {
  Options.whole().for_staff(raised.engineer.staff)
}

pub type Points {}

Points is tables.Unowned {
  name = "master_point"
  Public = PointRow
}

pub fn master_points(_: WholeList) -> sql.Rows<PointRow> { Points.readable() }

pub fn editable_points(raised: NewRevision) -> sql.Writable<Points, sql.Everyone> {
  Points.whole().for_staff(raised.engineer.staff)
}

pub type Wires {}

Wires is tables.Unowned {
  name = "master_wire"
  Public = WireRow
}

pub fn master_wires(_: WholeList) -> sql.Rows<WireRow> { Wires.readable() }

pub fn editable_wires(raised: NewRevision) -> sql.Writable<Wires, sql.Everyone> {
  Wires.whole().for_staff(raised.engineer.staff)
}

// ## Drafts
// No column is public, so line staff's requests can't read a draft at all.

pub type Drafts {}

Drafts is tables.Unowned { name = "draft" }

pub fn editable_drafts(engineer: Engineer) -> sql.Writable<Drafts, sql.Everyone> {
  Drafts.whole().for_staff(engineer.staff)
}
