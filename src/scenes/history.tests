// A routine's versions.
import keys
import sql
import server/scenarios
import /src/main { fake_keys, with_old_rows, with_server }
import ./people { Troupe, add_member, add_troupe, let_in_by_admin, member_with_id }
import ./requests { add_duet, at, decide, limits, propose_rivals }

with scenarios
with Keys, keys.KeyChecks = fake_keys()

test "each change that's made is a version, and one that's refused isn't" {
  with_server(() => {
    troupe = add_troupe()
    (Troupe { choreographer, captain, ann, .. }, id) = (troupe, add_duet(troupe))
    rivals = propose_rivals(troupe, id)
    expect rivals.map(rival => decide(choreographer, rival, "approve").status()) == [200, 409]
    expect choreographer.client.patch("/routines/{id}/limits", `{"tempo":90}`).status() == 200

    path = "/routines/{id}/versions"
    versions = captain.client.get(path)
    expect versions.int_at("items.size") == 4 and versions.int_at("items.3.version") == 3
    expect versions.json_at("items.0.limits") == limits()
    expect versions.int_at("items.2.revision_id") == rivals[0]
    expect versions.json_at("items.2.revision_ids") == "[{rivals[0]}]"
    expect versions.json_at("items.3.revision_ids") == "[]"
    expect versions.int_at("items.2.made_by") == choreographer.id
    expect versions.json_at("items.3.limits") == limits(tempo: 90)
    expect captain.client.get("{path}/2").json_at("changes") == "[{at(ann, 8, 0, 0)}]"
    expect captain.client.get("{path}/4").status() == 404
    expect ann.client.get("{path}/2").status() == 403
  })
}

test "a decision and its version name whoever made it" {
  with_server(() => {
    troupe = add_troupe()
    (Troupe { choreographer, captain, .. }, id) = (troupe, add_duet(troupe))
    (rivals, second) =
      (propose_rivals(troupe, id), add_member(choreographer, "Two", "choreographer"))
    expect decide(second, rivals[0], "approve").int_at("decided_by") == second.id
    expect decide(captain, rivals[1], "withdraw").int_at("decided_by") == captain.id

    versions = captain.client.get("/routines/{id}/versions")
    expect versions.int_at("items.1.made_by") == choreographer.id
    expect versions.int_at("items.2.made_by") == second.id
  })
}

const earlier_versions: Sql = """
  insert into team (name) values ('Comets');
  insert into member (team_id, name, role) values (1, 'Cho', 'choreographer');
  insert into routine (team_id, name, tempo, min_spacing, top_speed, version)
  values (1, 'Solo', 120, 50, 300, 1);
  with approved as (
    insert into revision (team_id, routine_id, note, proposed_by, changes, status, decided_by)
    values (1, 1, '', 1, '[\{"dancer_id":1,"count":8,"spot":null}]', 'approved', 1)
    returning changes)
  insert into routine_version
    (team_id, routine_id, version, made_by, revision_id, tempo, min_spacing, top_speed, changes)
  values (1, 1, 0, 1, null, 120, 50, 300, '[]'),
    (1, 1, 1, 1, 1, 120, 50, 300, (select changes from approved))
  """

test "versions from before plans list the revisions that they approved" {
  with_old_rows(earlier_versions, () => {
    choreographer = let_in_by_admin(member_with_id(1)).client
    versions = choreographer.get("/routines/1/versions")
    expect versions.json_at("items.0.revision_ids") == "[]"
    expect not versions.json_at("items.0").contains(`"revision_id"`)
    expect versions.json_at("items.1.revision_ids") == "[1]"
    expect versions.int_at("items.1.revision_id") == 1
    expect choreographer.get("/routines/1/versions/1").json_at("version")
      == versions.json_at("items.1")
  })
}

test "versions that were already stored are among a member's updates" {
  with_old_rows(earlier_versions, () => {
    choreographer = let_in_by_admin(member_with_id(1)).client
    expect choreographer.get("/routines/1/my-updates").json_at("items")
      == "[{choreographer.get("/routines/1/versions/1").body}]"
  })
}
