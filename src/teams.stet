// The admin adds each team with its first choreographer, who then adds everyone else.
import json { Json }
import server/auth
import server/db { Tx }
import server/http { Created, Staff }
import server/row_ids { Id }
import server/verbs { Verbs }
import ./access { Bearer, Members }
import ./members { Name, NewMember }

pub fn add_routes(edit router: http.Router<Bearer>) {
  router.change("POST /teams", add_team)

  // A token is never stored, so a retry can't be sent the same one. It gets a new one.
  router.change("POST /choreographers/:id/token", replace_token, key: :ignored)
}

data NewTeam is Json { name: Name, choreographer: Name }
data AddedTeam is Json { choreographer_id: Id<Members> }

fn add_team(admin: Staff<Bearer>, edit tx: Tx, new: NewTeam) -> Created<AddedTeam> {
  roster = access.add_team(admin, edit tx, new.name)
  first = members.add(edit tx, roster, NewMember { name: new.choreographer, role: :choreographer })
  Created(AddedTeam { choreographer_id: first.id })
}

type SignOut = | team
SignOut is Json

data Issuing { sign_out: SignOut? = none }
Issuing is http.Query { null_is_none = false }

// This gives a team's first choreographer their token, or replaces one that's lost. It comes from
// nobody, so its holder can take the team over from any other choreographer.
fn replace_token(
  admin: Staff<Bearer>,
  edit tx: Tx,
  id: Id<Members>,
  asked: Issuing,
) -> http.Response {
  // With the team's lock, each of its changes has been made by now, or will find its token ended.
  // If the member isn't a choreographer, the 404 below rolls this back.
  if asked.sign_out is some(:team) {
    roster = access.lock_team_of(admin, edit tx, id)
    tx.execute("update {roster} set token_hash = null where token_hash is not null")
  }

  token = auth.new_token()
  tx.must_change("""
    update {access.all_choreographers(admin)}
    set token_hash = {token.hash}, token_sources = array[]::bigint[] where id = {id}
    """)
  http.json_with_token(201, "token", token)
}
