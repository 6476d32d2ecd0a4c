// The admin adds each team with its first choreographer, who then adds everyone else.
import json { Json }
import server/db { Tx }
import server/http { Created, Staff }
import server/row_ids { Id }
import server/verbs { Verbs }
import ./access { Bearer, Members }
import ./members { Name, NewMember }

pub fn add_routes(edit router: http.Router<Bearer>) { router.change("POST /teams", add_team) }

data NewTeam is Json { name: Name, choreographer: Name }
data AddedTeam is Json { choreographer_id: Id<Members> }

fn add_team(admin: Staff<Bearer>, edit tx: Tx, new: NewTeam) -> Created<AddedTeam> {
  roster = access.add_team(admin, edit tx, new.name)
  first = members.add(edit tx, roster, NewMember { name: new.choreographer, role: :choreographer })
  Created(AddedTeam { choreographer_id: first.id })
}
