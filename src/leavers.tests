// Which tokens end when a member's token is revoked, or a choreographer is demoted.
import keys
import server/scenarios { Reply }
import ./main { Person, add_member, add_team, fake_keys, with_server }

with scenarios
with Keys, keys.KeyChecks = fake_keys()

fn revoke(by: Person, member: Person) -> Reply { by.client.delete("/members/{member.id}/token") }

fn statuses(people: [Person]) -> List<Int> { people.map(it => it.client.get("/me").status()) }

test "a choreographer who has left can't take over with a token that they issued" {
  with_server(() => {
    a = add_team("Comets")
    b = add_member(a, "B", "choreographer")
    c = add_member(b, "C", "choreographer")
    _ = revoke(a, b)
    expect revoke(c, a).status() == 401
    expect statuses([a, b, c]) == [200, 401, 401]
  })
}
