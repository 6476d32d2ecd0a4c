// The admin adds teams.
import json { Json }
import server/db { Tx }
import server/http { Created, Staff }
import server/row
import server/verbs { Verbs }
import ./access

pub fn add_routes(edit router: http.Router<Text>) { router.change("POST /teams", add_team) }

pub type Name = Text where 1 <= it.char_count() <= 100

data NewTeam is Json { name: Name }
data AddedTeam is Json { id: Int }

fn add_team(admin: Staff<Text>, edit tx: Tx, new: NewTeam) -> Created<AddedTeam> {
  id = row.required(
    tx.execute_one<Int>(
      "insert into {access.all_teams(admin)} (name) values ({new.name}) returning id"
    )
  )
  Created(AddedTeam { id })
}
