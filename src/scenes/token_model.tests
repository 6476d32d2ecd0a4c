// Sends the real server random requests that issue and end tokens, and compares it with a plain
// model. That keeps every token that was ever issued, and the one that was used to issue each.
import keys
import random
import server/scenarios { Reply }
import /src/main { fake_keys, with_server }
import ./people {
  Person, add_member, add_team, holding, issue, issue_by_admin, revoke, set_role, sign_team_out,
  signed_out, statuses,
}

with scenarios
with Keys, keys.KeyChecks = fake_keys()

// `issued_with` is an index in the model's tokens, or none if the admin issued it.
data Token { holder: Person, issued_with: Int?, works: Bool = true }

type Company { roles: Map<Int, Text>, tokens: List<Token>, rng: random.Rng }

const company_size = 5

fn Company.new(seed: u64) -> Company {
  first = add_team("Comets")
  var tokens: List<Token> = [Token { holder: first, issued_with: none }]
  for i in 1..company_size {
    tokens.push(Token { holder: add_member(first, "Cho {i}", "choreographer"), issued_with: 0 })
  }

  Company {
    roles: Map.of(tokens, it => (it.holder.id, "choreographer")),
    tokens,
    rng: random.new(seed),
  }
}

fn Company.comes_from(self, token: Int, member: Int) -> Bool {
  earlier = @tokens[token].issued_with else return false
  @tokens[earlier].holder.id == member or @comes_from(earlier, member)
}

fn Company.working(self) -> List<Int> {
  List.filled_by(@tokens.size, token => token).filter(token => @tokens[token].works)
}

fn Company.is_choreographer(self, member: Person) -> Bool { @roles[member.id] == "choreographer" }

fn Company.expect_issued(edit self, reply: Reply, member: Person, issued_with: Int?) -> Text {
  for edit token in @tokens {
    if token.holder.id == member.id { token.works = false }
  }

  @tokens.push(Token { holder: holding(member, reply), issued_with })
  "issued"
}

// Revokes the member's token, or with a role, gives them that.
fn Company.send_removal(edit self, used: Int, member: Person, role: Str?) -> Text {
  caller = copy @tokens[used].holder
  is_demotion = @is_choreographer(member) and role != some("choreographer")
  ending = @working().filter(token => {
    (is_own, is_from) = (@tokens[token].holder.id == member.id, @comes_from(token, member.id))
    if role is none { is_own or is_from } else { is_demotion and is_from and not is_own }
  })

  reply = if role is some(new) { set_role(caller, member, new) } else { revoke(caller, member) }
  if caller.id == member.id or ending.has(used) {
    expect reply.status() == 409 and reply.text_at("code") == "own_access"
    return if caller.id == member.id { "self" } else { "source" }
  }

  for token in ending { @tokens[token].works = false }
  if role is some(new) { @roles[member.id] = new }

  expect signed_out(reply) == ending.map(token => @tokens[token].holder.id).sorted()
  ["nobody", "one", "several"][min(ending.size, 2)]
}

fn Company.send_sign_out(edit self, member: Person) -> Text {
  reply = sign_team_out(member)
  if not @is_choreographer(member) {
    expect reply.status() == 404
    return "refused"
  }

  for edit token in @tokens { token.works = false }
  @expect_issued(reply, member, none)
}

// Sends one request, and returns what kind it was and how it ended.
fn Company.step(edit self) -> Text {
  callers = @working().filter(token => @is_choreographer(@tokens[token].holder))
  used = copy (@rng.choice(callers) else panic("no choreographer can sign in"))
  member = copy @tokens[@rng.below(company_size)].holder
  match @rng.below(17) {
    0..=7 => @expect_issued(issue(@tokens[used].holder, member), member, used)
    8..=9 if @is_choreographer(member) => @expect_issued(issue_by_admin(member), member, none)
    8..=11 => "promote {@send_removal(used, member, "choreographer")}"
    12 => "demote {@send_removal(used, member, "captain")}"
    13 => "demote {@send_removal(used, member, "dancer")}"
    14..=15 => "revoke {@send_removal(used, member, none)}"
    else => "sign out {@send_sign_out(member)}"
  }
}

fn Company.expect_token(self, token: Int) {
  Token { holder, works, .. } = @tokens[token]
  me = holder.client.get("/me")
  expect me.status() == if works { 200 } else { 401 }
  if works { expect me.text_at("role") == @roles[holder.id] }
}

// Returns the outcomes that it came across.
fn play(seed: u64, steps: Int) -> Set<Text> {
  var company = Company(seed), outcomes = Set<Text>()
  rival = add_team("Rockets")
  for _ in 0..steps {
    worked = company.working()
    outcomes.add(company.step())
    for token in worked { company.expect_token(token) }
  }

  for token in 0..company.tokens.size { company.expect_token(token) }
  expect statuses([rival]) == [200]
  outcomes
}

test "the tokens that work are the model's, whoever issues and ends them" (seed: u64) {
  set_time_limit(5m)
  with_server(() => _ = play(seed, 30))
}

test "a long history of tokens agrees with the model, and has every kind of outcome" {
  set_time_limit(5m)
  with_server(() => {
    outcomes = play(1, 400)
    expect outcomes.has("sign out issued") and outcomes.has("sign out refused")
    for request in ["revoke", "demote"] {
      for outcome in ["self", "source", "nobody", "one", "several"] {
        expect outcomes.has("{request} {outcome}")
      }
    }
  })
}
