// Who is calling, and which rows they may reach. A statement takes each table from one of these
// functions, so a handler can't forget whose rows they are.

import error
import json { Json }
import keys
import sql { Row }
import server/auth
import server/db { Tx }
import server/http { MaybeStaff, Staff }
import server/tables
import server/verbs
import ./harness { Name, Point, Wire }

// ## Callers

// In order of rank, since the library knows a role by its number.
pub type Role = line_staff | engineer | admin
pub Role is Json
pub Role is Row

// An engineer or an admin, who both work across plants. The library's word for them is "staff",
// which has nothing to do with a plant's line staff.
pub type Engineer = Staff<Text>

// Anyone who has signed in, and the plant that their account names.
pub check User { by: MaybeStaff<Text>, pub plant_id: Int? }

pub User is verbs.Caller<Text> {
  checks = []
  fn admit(take by: MaybeStaff<Text>, _given: (), edit tx: Tx) -> User {
    // Only an engineer or an admin has no plant.
    claim if succeeds { (result.plant_id is none) == (by.staff is not none) }

    if by.staff is not none { return User { by, plant_id: none } }
    plant_id = tx.one<Int>("select plant_id from {Accounts.rows_naming(by.caller.owner())}")
      else fail error.forbidden()
    User { by, plant_id }
  }
}

// The statements below already leave other plants' rows out, but no proof can see what a statement
// returns. So their rows are tested with this as well.
pub fn User.may_see(self, plant_id: Int) -> Bool { @plant_id is none or @plant_id == plant_id }

// Whether this is another plant than the user's own.
pub spec fn User.is_outsider_at(self, plant_id: Int) -> Bool {
  @plant_id is some(own) and own != plant_id
}

// Fails with 500 unless the user may see the plant of each of `rows`.
pub inline fn User.check_sees<T>(self, rows: [T], plant_of: fn(T) -> Int) {
  if not rows.all(each => @may_see(plant_of(each))) {
    fail error.other("a statement returned another plant's row")
  }
}

// Only admins manage accounts.
pub check Admin { engineer: Engineer }

pub Admin is verbs.Caller<Text> {
  checks = ["admin"]
  role = Int(Role.admin)
  fn admit(take by: Engineer, _given: (), edit _tx: verbs.NoDatabase) -> Admin {
    Admin { engineer: by }
  }
}

// The id of whoever has ADMIN_TOKEN. Accounts are numbered from 1.
const first_admin_id: Str = "0"

data TokenOwner is Row { id: Int, role: Role }

// The first admin's token is a setting. Every other is stored, as its hash.
pub fn sign_in(request: http.SignInRequest, admin_token: keys.Key) -> auth.SignIn<Text> {
  proof = auth.verify_key("ADMIN_TOKEN", request.bearer(), admin_token) catch e {
    return auth.key_unavailable(e)
  }

  if proof is not none {
    return auth.by_proof_lookup(proof, _ => :found(copy first_admin_id, Int(Role.admin)))
  }

  auth.by_hash(request.bearer(), hash => {
    owner = Accounts.whole().find_by_token<TokenOwner>("token_hash", hash) else return :unknown
    :found("{owner.id}", Int(owner.role))
  })
}

// The tenants are plants.
type InPlant {}
InPlant is auth.TenantKind { name = "plant" }

// An account lets its owner into the plant that it names.
pub type Accounts {}

Accounts is tables.OfTenant {
  Tenant = InPlant
  name = "account"
  tenant_column = "plant_id"
}

Accounts is tables.Admits { member_column = "id" }

pub fn editable_accounts(admin: Admin) -> sql.Writable<Accounts, sql.Everyone> {
  Accounts.whole().for_staff(admin.engineer)
}

pub fn Admin.plants(self) -> sql.Rows<Plants> { editable_plants(@engineer).read_only() }

// ## A plant's rows

pub type Plants {}

Plants is tables.OfTenant {
  Tenant = InPlant
  name = "plant"
  tenant_column = "id"
}

pub fn editable_plants(engineer: Engineer) -> sql.Writable<Plants, sql.Everyone> {
  Plants.whole().for_staff(engineer)
}

pub fn visible_plants(user: User) -> sql.Rows<Plants> {
  if user.by.staff is some(engineer) { return editable_plants(engineer).read_only() }
  Plants.readable_in(Accounts.tenants_of(user.by.caller.owner()))
}

pub type Lines {}

Lines is tables.OfTenant {
  Tenant = InPlant
  name = "line"
  tenant_column = "plant_id"
}

pub fn editable_lines(engineer: Engineer) -> sql.Writable<Lines, sql.Everyone> {
  Lines.whole().for_staff(engineer)
}

pub fn visible_lines(user: User) -> sql.Rows<Lines> {
  if user.by.staff is some(engineer) { return editable_lines(engineer).read_only() }
  Lines.readable_in(Accounts.tenants_of(user.by.caller.owner()))
}

pub type Variants {}

Variants is tables.OfTenant {
  Tenant = InPlant
  name = "variant"
  tenant_column = "plant_id"
}

pub fn editable_variants(engineer: Engineer) -> sql.Writable<Variants, sql.Everyone> {
  Variants.whole().for_staff(engineer)
}

pub fn visible_variants(user: User) -> sql.Rows<Variants> {
  if user.by.staff is some(engineer) { return editable_variants(engineer).read_only() }
  Variants.readable_in(Accounts.tenants_of(user.by.caller.owner()))
}

// ## The master list
// Only engineers may change it. It's read for any caller, to work out their tables, but it names
// every plant's lines, so only an engineer may be shown it. `sequence` keeps the order of a list.

pub data RevisionRow is Row { revision: Int, stamp: Text }
pub data OptionRow is Row { sequence: Int, name: Name }
pub data PointRow is Row { sequence: Int, is_splice: Bool, point: Point }
pub data WireRow is Row { sequence: Int, wire: Wire }

pub type Revision {}

Revision is tables.Unowned {
  name = "master"
  Public = RevisionRow
}

pub fn master_revision() -> sql.Rows<RevisionRow> { Revision.readable() }

// Shows that an engineer has raised the revision. The master list's rows can't be written without
// one, so no route can leave a cached table stale, or undo an edit that its caller hasn't seen.
pub check NewRevision { engineer: Engineer, pub number: Int }

// Returns none if the master list is no longer at the revision that was `edited`.
pub fn raise_revision(engineer: Engineer, edit tx: Tx, edited: Int) -> NewRevision? {
  number = try tx.execute_one<Int>("""
    update {Revision.whole().for_staff(engineer)} set revision = revision + 1
    where revision = {edited} returning revision
    """)
  NewRevision { engineer, number }
}

pub type Options {}

Options is tables.Unowned {
  name = "master_option"
  Public = OptionRow
}

pub fn master_options() -> sql.Rows<OptionRow> { Options.readable() }

pub fn editable_options(raised: NewRevision) -> sql.Writable<Options, sql.Everyone> {
  Options.whole().for_staff(raised.engineer)
}

pub type Points {}

Points is tables.Unowned {
  name = "master_point"
  Public = PointRow
}

pub fn master_points() -> sql.Rows<PointRow> { Points.readable() }

pub fn editable_points(raised: NewRevision) -> sql.Writable<Points, sql.Everyone> {
  Points.whole().for_staff(raised.engineer)
}

pub type Wires {}

Wires is tables.Unowned {
  name = "master_wire"
  Public = WireRow
}

pub fn master_wires() -> sql.Rows<WireRow> { Wires.readable() }

pub fn editable_wires(raised: NewRevision) -> sql.Writable<Wires, sql.Everyone> {
  Wires.whole().for_staff(raised.engineer)
}
