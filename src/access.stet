// Who is calling, and which rows they may reach. A statement takes each table from one of these
// functions, and the library adds the team's condition, so a handler can't forget it.

import keys
import sql
import server/auth
import server/http { Staff }
import server/tables

// ## Signing in

// The library's role for the operator, who adds teams but belongs to none.
pub const admin_role = 1

pub fn sign_in(request: http.SignInRequest, admin_token: keys.Key) -> auth.SignIn<Text> {
  proof = auth.verify_key("ADMIN_TOKEN", request.bearer(), admin_token) catch e {
    return auth.key_unavailable(e)
  }

  auth.by_proof_lookup(proof, _ => :found("admin", admin_role))
}

// ## Tables

pub type Team {}
pub Team is auth.TenantKind { name = "team" }

pub type Teams {}

Teams is tables.OfTenant {
  Tenant = Team
  name = "team"
  tenant_column = "id"
}

// ## What the admin may reach

pub fn all_teams(admin: Staff<Text>) -> sql.Writable<Teams, sql.Everyone> {
  Teams.whole().for_staff(admin)
}
