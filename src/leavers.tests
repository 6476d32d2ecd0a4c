// Which tokens end when a member's token is revoked, or a choreographer is demoted.
import json
import keys
import random
import tasks
import server/scenarios { Reply }
import ./main { Person, add_member, add_team, admin, fake_keys, with_server, with_token }

with scenarios
with Keys, keys.KeyChecks = fake_keys()

fn revoke(by: Person, member: Person) -> Reply { by.client.delete("/members/{member.id}/token") }

fn set_role(by: Person, member: Person, role: Str) -> Reply {
  by.client.put("/members/{member.id}/role", json.object().put("role", role).finish())
}

fn issue(by: Person, member: Person) -> Reply { by.client.post("/members/{member.id}/token", "") }
fn issue_by_admin(member: Person) -> Reply { admin().post("/choreographers/{member.id}/token", "") }

// The same member, with the token in this reply.
fn holding(member: Person, issued: Reply) -> Person {
  Person { id: member.id, client: with_token("member {member.id}", issued.text_at("token")) }
}

fn statuses(people: [Person]) -> List<Int> { people.map(it => it.client.get("/me").status()) }

test "a choreographer who has left can't take over with a token that they issued" {
  with_server(() => {
    a = add_team("Comets")
    b = add_member(a, "B", "choreographer")
    c = add_member(b, "C", "choreographer")
    _ = revoke(a, b)
    expect revoke(c, a).status() == 401
    expect statuses([a, b, c]) == [200, 401, 401]
  })
}

// ## Requests that arrive together

type Removal = revoked | demoted

fn remove(how: Removal, by: Person, member: Person) -> Reply {
  match how {
    :revoked => revoke(by, member)
    :demoted => set_role(by, member, "captain")
  }
}

// The new token is refused, or is issued first and then ended.
test "a leaver can't keep a token by issuing one as they're removed" {
  (how, is_by_copy) = (each(Removal.all), each(false, true))
  with_server(() => {
    a = add_team("Comets")
    (b, d) = (add_member(a, "B", "choreographer"), add_member(a, "D", "choreographer"))
    c = add_member(b, "C", "choreographer")
    replies = simulate(only: [], () => tasks.map_index(2, i => match i {
      0 => remove(how, a, b)
      else => issue(if is_by_copy { c } else { b }, d)
    }))

    expect statuses([a, c]) == [200, 401]
    if replies[1].status() == 201 {
      expect statuses([holding(d, replies[1])]) == [401]
    } else {
      expect replies[1].status() == if how is :demoted and not is_by_copy { 403 } else { 401 }
      expect statuses([d]) == [200]
    }
  })
}

// ## A plain model
// It keeps every token that was ever issued, and the one that was used to issue each.

// `issued_with` is an index in the model's tokens, or none if the admin issued it.
data Token { holder: Person, issued_with: Int?, works: Bool = true }

type Company { roles: Map<Int, Text>, tokens: List<Token>, rng: random.Rng }

const company_size = 5

fn Company.new(seed: u64) -> Company {
  first = add_team("Comets")
  var tokens: List<Token> = [Token { holder: first, issued_with: none }]
  for i in 1..company_size {
    tokens.push(Token { holder: add_member(first, "Cho {i}", "choreographer"), issued_with: 0 })
  }

  Company {
    roles: Map.of(tokens, it => (it.holder.id, "choreographer")),
    tokens,
    rng: random.new(seed),
  }
}

fn Company.comes_from(self, token: Int, member: Int) -> Bool {
  earlier = @tokens[token].issued_with else return false
  @tokens[earlier].holder.id == member or @comes_from(earlier, member)
}

fn Company.working(self) -> List<Int> {
  List.filled_by(@tokens.size, token => token).filter(token => @tokens[token].works)
}

fn Company.is_choreographer(self, member: Person) -> Bool { @roles[member.id] == "choreographer" }

fn Company.expect_issued(edit self, reply: Reply, member: Person, issued_with: Int?) -> Text {
  for edit token in @tokens {
    if token.holder.id == member.id { token.works = false }
  }

  @tokens.push(Token { holder: holding(member, reply), issued_with })
  "issued"
}

// Revokes the member's token, or with a role, gives them that.
fn Company.send_removal(edit self, used: Int, member: Person, role: Str?) -> Text {
  caller = copy @tokens[used].holder
  is_demotion = @is_choreographer(member) and role != some("choreographer")
  ending = @working().filter(token => {
    (is_own, is_from) = (@tokens[token].holder.id == member.id, @comes_from(token, member.id))
    if role is none { is_own or is_from } else { is_demotion and is_from and not is_own }
  })

  reply = if role is some(new) { set_role(caller, member, new) } else { revoke(caller, member) }
  if caller.id == member.id or ending.has(used) {
    expect reply.status() == 409 and reply.text_at("code") == "own_access"
    return if caller.id == member.id { "self" } else { "source" }
  }

  for token in ending { @tokens[token].works = false }
  if role is some(new) { @roles[member.id] = new }

  expect reply.status() == 200
  expect json.parse(reply.body).at("signed_out").items().map(it => it.at("id").int())
    == ending.map(token => @tokens[token].holder.id).sorted()
  ["nobody", "one", "several"][min(ending.size, 2)]
}

// Sends one request, and returns what kind it was and how it ended.
fn Company.step(edit self) -> Text {
  callers = @working().filter(token => @is_choreographer(@tokens[token].holder))
  used = copy (@rng.choice(callers) else panic("no choreographer can sign in"))
  member = copy @tokens[@rng.below(company_size)].holder
  match @rng.below(16) {
    0..=7 => @expect_issued(issue(@tokens[used].holder, member), member, used)
    8..=9 if @is_choreographer(member) => @expect_issued(issue_by_admin(member), member, none)
    8..=11 => "promote {@send_removal(used, member, "choreographer")}"
    12 => "demote {@send_removal(used, member, "captain")}"
    13 => "demote {@send_removal(used, member, "dancer")}"
    else => "revoke {@send_removal(used, member, none)}"
  }
}

fn Company.expect_token(self, token: Int) {
  Token { holder, works, .. } = @tokens[token]
  me = holder.client.get("/me")
  expect me.status() == if works { 200 } else { 401 }
  if works { expect me.text_at("role") == @roles[holder.id] }
}

// Returns the outcomes that it came across.
fn play(seed: u64, steps: Int) -> Set<Text> {
  var company = Company(seed), outcomes = Set<Text>()
  for _ in 0..steps {
    worked = company.working()
    outcomes.add(company.step())
    for token in worked { company.expect_token(token) }
  }

  for token in 0..company.tokens.size { company.expect_token(token) }
  outcomes
}

test "the tokens that work are the model's, whoever issues, revokes and demotes" (seed: u64) {
  set_time_limit(5m)
  with_server(() => _ = play(seed, 30))
}

test "a long history of tokens agrees with the model, and has every kind of outcome" {
  set_time_limit(5m)
  with_server(() => {
    outcomes = play(1, 400)
    for request in ["revoke", "demote"] {
      for outcome in ["self", "source", "nobody", "one", "several"] {
        expect outcomes.has("{request} {outcome}")
      }
    }
  })
}
