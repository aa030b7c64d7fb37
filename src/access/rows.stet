// Which rows each caller may reach. A statement takes each table from one of these functions, so a
// handler can't forget whose rows they are.
part of access

// ## Accounts

// The tenants are plants.
type InPlant {}
InPlant is auth.TenantKind { name = "plant" }

// An account lets its owner into the plant that it names.
pub type Accounts {}

Accounts is tables.OfTenant {
  Tenant = InPlant
  name = "account"
  tenant_column = "plant_id"
}

Accounts is tables.Admits { member_column = "id" }

pub fn editable_accounts(admin: Admin) -> sql.Writable<Accounts, sql.Everyone> {
  Accounts.whole().for_staff(admin.engineer.staff)
}

pub fn Admin.plants(self) -> sql.Rows<Plants> { editable_plants(@engineer).read_only() }

// ## A plant's rows

pub type Plants {}

Plants is tables.OfTenant {
  Tenant = InPlant
  name = "plant"
  tenant_column = "id"
}

pub fn editable_plants(engineer: Engineer) -> sql.Writable<Plants, sql.Everyone> {
  Plants.whole().for_staff(engineer.staff)
}

pub fn visible_plants(user: User) -> sql.Rows<Plants> {
  if user.by.staff is some(staff) { return Plants.whole().for_staff(staff).read_only() }
  Plants.readable_in(Accounts.tenants_of(user.by.caller.owner()))
}

pub type Lines {}

Lines is tables.OfTenant {
  Tenant = InPlant
  name = "line"
  tenant_column = "plant_id"
}

pub fn editable_lines(engineer: Engineer) -> sql.Writable<Lines, sql.Everyone> {
  Lines.whole().for_staff(engineer.staff)
}

pub fn visible_lines(user: User) -> sql.Rows<Lines> {
  if user.by.staff is some(staff) { return Lines.whole().for_staff(staff).read_only() }
  Lines.readable_in(Accounts.tenants_of(user.by.caller.owner()))
}

pub type Variants {}

Variants is tables.OfTenant {
  Tenant = InPlant
  name = "variant"
  tenant_column = "plant_id"
}

pub fn editable_variants(engineer: Engineer) -> sql.Writable<Variants, sql.Everyone> {
  Variants.whole().for_staff(engineer.staff)
}

pub fn visible_variants(user: User) -> sql.Rows<Variants> {
  if user.by.staff is some(staff) { return Variants.whole().for_staff(staff).read_only() }
  Variants.readable_in(Accounts.tenants_of(user.by.caller.owner()))
}

// ## The master list
// Only engineers may change it. It's read for any caller, to work out their tables, but it names
// every plant's lines, so only an engineer may be shown it. `sequence` keeps the order of a list.

// Of the master list or of a draft. Each save adds one to the number. Numbers are used again after
// a backup is restored, so it takes the stamp as well to tell two lists apart.
pub data Revision { number: Int, stamp: Text }

pub Revision is Json { number as "revision" }
pub Revision is Row { number as "revision" }
pub Revision is row_ids.Searchable { skip stamp }  // A repeated request may be shown it again.

pub data OptionRow is Row { sequence: Int, name: Name }
pub data PointRow is Row { sequence: Int, is_splice: Bool, point: Point }
pub data WireRow is Row { sequence: Int, wire: Wire }

pub type Revisions {}

Revisions is tables.Unowned {
  name = "master"
  Public = Revision
}

pub fn master_revision() -> sql.Rows<Revision> { Revisions.readable() }

// Shows that an engineer has raised the revision. The master list's rows can't be written without
// one, so no route can leave a cached table stale, or undo an edit that its caller hasn't seen.
pub check NewRevision { engineer: Engineer, pub revision: Revision }

// Returns none unless the master list is at the revision that was `edited`, with the same stamp.
pub fn raise_revision(engineer: Engineer, edit tx: Tx, edited: Revision) -> NewRevision? {
  raised = try tx.execute_one<Revision>("""
    update {Revisions.whole().for_staff(engineer.staff)} set revision = revision + 1
    where revision = {edited.number} and stamp::text = {edited.stamp} returning revision, stamp
    """)
  NewRevision { engineer, revision: raised }
}

pub type Options {}

Options is tables.Unowned {
  name = "master_option"
  Public = OptionRow
}

pub fn master_options(_: WholeList) -> sql.Rows<OptionRow> { Options.readable() }

pub fn editable_options(raised: NewRevision) -> sql.Writable<Options, sql.Everyone> {
  Options.whole().for_staff(raised.engineer.staff)
}

pub type Points {}

Points is tables.Unowned {
  name = "master_point"
  Public = PointRow
}

pub fn master_points(_: WholeList) -> sql.Rows<PointRow> { Points.readable() }

pub fn editable_points(raised: NewRevision) -> sql.Writable<Points, sql.Everyone> {
  Points.whole().for_staff(raised.engineer.staff)
}

pub type Wires {}

Wires is tables.Unowned {
  name = "master_wire"
  Public = WireRow
}

pub fn master_wires(_: WholeList) -> sql.Rows<WireRow> { Wires.readable() }

pub fn editable_wires(raised: NewRevision) -> sql.Writable<Wires, sql.Everyone> {
  Wires.whole().for_staff(raised.engineer.staff)
}

// ## Drafts
// No column is public, so line staff's requests can't read a draft at all.

pub type Drafts {}

Drafts is tables.Unowned { name = "draft" }

pub fn editable_drafts(engineer: Engineer) -> sql.Writable<Drafts, sql.Everyone> {
  Drafts.whole().for_staff(engineer.staff)
}
