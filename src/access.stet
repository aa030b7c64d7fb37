// Who is calling, and which rows they may reach. A statement takes each table from one of these
// functions, so a handler can't forget whose rows they are.

import json { Json }
import keys
import sql { Row }
import server/auth
import server/http { Staff }
import server/tables

// ## Callers

// In order of rank, since the library knows a role by its number.
pub type Role = line_staff | engineer | admin
pub Role is Json
pub Role is Row

// An engineer or an admin, who both work across plants. The library's word for them is "staff",
// which has nothing to do with a plant's line staff.
pub type Engineer = Staff<Text>

const admin_id: Str = "1"

pub fn sign_in(request: http.SignInRequest, admin_token: keys.Key) -> auth.SignIn<Text> {
  proof = auth.verify_key("ADMIN_TOKEN", request.bearer(), admin_token) catch e {
    return auth.key_unavailable(e)
  }

  auth.by_proof_lookup(proof, _ => :found(copy admin_id, Int(Role.admin)))
}

// ## A plant's rows

pub type Plants {}

Plants is tables.OfTenant {
  name = "plant"
  tenant_column = "id"
}

pub fn editable_plants(engineer: Engineer) -> sql.Writable<Plants, sql.Everyone> {
  Plants.whole().for_staff(engineer)
}
