// Who is calling. The parts say which rows they may reach, when rows may be missing, and how they
// take turns.
part access/missing_rows, access/rows, access/turns

import error
import json { Json }
import keys
import sql { Row }
import server/auth
import server/db { Tx }
import server/http { MaybeStaff, SignedIn, Staff }
import server/marks
import server/row_ids
import server/slots
import server/tables
import server/verbs
import ./harness { Name, Point, Wire }

// In order of rank, since the library knows a role by its number.
pub type Role = line_staff | engineer | admin
pub Role is Json
pub Role is Row

// Who has signed in, and with which token. The first admin's is a setting, so it has no hash.
pub type Caller { id: Text, token_hash: [u8; 32]? }

data Seat is Row { plant_id: Int? }

// Refuses a request during a restore, or if its token has ended. Otherwise returns the plant that
// the caller's account names. A request's transactions all begin here, except for the one in which
// `options.try_change` looks for a rival's edit.
fn begin_request(by: SignedIn<Caller>, edit tx: Tx) -> Int? {
  seat = lock_variants_and_find_seat(by, edit tx)
  check_whole(edit tx)
  confirm_account(by.id, seat)
}

// The lock keeps a restore from creating any table anew. The variants are the first that a restore
// locks, so the two can't deadlock. One statement does both jobs, to save each request a round
// trip.
fn lock_variants_and_find_seat(by: SignedIn<Caller>, edit tx: Tx) -> Seat? {
  hash = by.id.token_hash
  to_lock = Variants.readable_in(Accounts.tenants_of(by.owner()))
  tx.one<Seat>("""
    select plant_id
    from (select count(*) from {to_lock} where false) as locked, {Accounts.rows_naming(by.owner())}
    where token_hash = {hash}
    """)
}

// Returns the seat's plant. Sign-in comes before a request's body, which its client can hold back,
// so the token may have ended since. The first admin's can't, and has no seat.
fn confirm_account(caller: Caller, seat: Seat?) -> Int? {
  if caller.token_hash is none { return none }
  (seat else fail error.new(401, code: "token_ended")).plant_id
}

// An engineer or an admin, who both work across plants. The library's word for them is "staff",
// which has nothing to do with a plant's line staff.
pub check Engineer { staff: Staff<Caller> }

pub Engineer is verbs.Caller<Caller> {
  checks = []
  fn admit(take by: Staff<Caller>, _given: (), edit tx: Tx) -> Engineer {
    _ = begin_request(http.caller_of_staff(by), edit tx)
    Engineer { staff: by }
  }
}

// Anyone who has signed in, and the plant that their account names.
pub check User { by: MaybeStaff<Caller>, pub plant_id: Int? }

pub User is verbs.Caller<Caller> {
  checks = []
  fn admit(take by: MaybeStaff<Caller>, _given: (), edit tx: Tx) -> User {
    // Only an engineer or an admin has no plant.
    claim if succeeds { (result.plant_id is none) == (by.staff is not none) }

    plant_id = begin_request(by.caller, edit tx)
    if by.staff is not none { return User { by, plant_id: none } }
    if plant_id is none { fail error.forbidden() }
    User { by, plant_id }
  }
}

// The tables in access/rows.stet leave other plants' rows out, but no proof can see what a
// statement returns. So their rows are tested with this as well.
pub fn User.may_see(self, plant_id: Int) -> Bool { @plant_id is none or @plant_id == plant_id }

// Whether this is another plant than the user's own.
pub spec fn User.is_outsider_at(self, plant_id: Int) -> Bool {
  @plant_id is some(own) and own != plant_id
}

// Fails with 500 unless the user may see the plant of each of `rows`.
pub inline fn User.check_sees<T>(self, rows: [T], plant_of: fn(T) -> Int) {
  if not rows.all(each => @may_see(plant_of(each))) {
    fail error.other("a statement returned another plant's row")
  }
}

// Only admins manage accounts.
pub check Admin { engineer: Engineer }

pub Admin is verbs.Caller<Caller> {
  checks = ["admin"]
  role = Int(Role.admin)
  fn admit(take by: Staff<Caller>, _given: (), edit tx: Tx) -> Admin {
    _ = begin_request(http.caller_of_staff(by), edit tx)
    Admin { engineer: Engineer { staff: by } }
  }
}

// The id of whoever has ADMIN_TOKEN. Accounts are numbered from 1.
const first_admin_id: Str = "0"

data TokenOwner is Row { id: Int, role: Role }

// The first admin's token is a setting. Every other is stored, as its hash.
pub fn sign_in(request: http.SignInRequest, admin_token: keys.Key) -> auth.SignIn<Caller> {
  proof = auth.verify_key("ADMIN_TOKEN", request.bearer(), admin_token) catch e {
    return auth.key_unavailable(e)
  }

  if proof is not none {
    return auth.by_proof_lookup_with_id(
      proof,
      _ => :found(Caller { id: first_admin_id, token_hash: none }, Int(Role.admin)),
      caller => caller.id,
    )
  }

  auth.by_hash_with_id(
    request.bearer(),
    hash => {
      owner = Accounts.whole().find_by_token<TokenOwner>("token_hash", hash) else return :unknown
      :found(Caller { id: "{owner.id}", token_hash: hash }, Int(owner.role))
    },
    caller => caller.id,
  )
}
