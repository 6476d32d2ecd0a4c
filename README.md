# Shared Formation Book

This is an HTTP service in which dance teams keep their formations, on Postgres. A choreographer places each dancer
on the floor at chosen *counts*, which are the numbered beats of the music. Between placements, everyone moves in a
straight line at a steady pace. Captains propose revisions for a choreographer to approve, and dancers read their
own paths.

Each routine has a tempo, a minimum spacing and a top speed. The service rejects any change, even a choreographer's
own, that would make someone move too fast, or bring two dancers too close at any instant.

## From a new team to an approved path
You need Stet, Postgres 14 or later, and curl 7.82 or later. This builds the service and starts it at
http://127.0.0.1:8080, on a development database. The admin is whoever has `ADMIN_TOKEN`.

```sh
export ADMIN_TOKEN=$(openssl rand -hex 16)
stet run &
until curl -sf -o /dev/null 127.0.0.1:8080/healthz; do sleep 1; done
```

Run the rest in the same shell. The ids below are those that an empty database gives. First the admin adds a team
with its choreographer, Cho. Cho then adds a captain and a dancer, and issues their tokens.

```sh
post() { curl -s "127.0.0.1:8080$2" -H "Authorization: Bearer $1" --json "${3:-}" -w '\n'; }
get() { curl -s "127.0.0.1:8080$2" -H "Authorization: Bearer $1" -w '\n'; }
token() { post "$1" "$2/token" | cut -d'"' -f4; }

post $ADMIN_TOKEN /teams '{"name": "Comets", "choreographer": "Cho"}'
CHO=$(token $ADMIN_TOKEN /choreographers/1)
post $CHO /members '{"name": "Ann", "role": "captain"}'
post $CHO /members '{"name": "Bo", "role": "dancer"}'
ANN=$(token $CHO /members/2) BO=$(token $CHO /members/3)
```

Cho adds a routine, and places Ann and Bo four meters apart.

```sh
post $CHO /routines '{"name": "Duet", "limits": {"tempo": 120, "min_spacing": 50, "top_speed": 300}}'
post $CHO /routines/1/placements '{"changes": [
  {"dancer_id": 2, "count": 0, "spot": {"x": -200, "y": 0}},
  {"dancer_id": 3, "count": 0, "spot": {"x": 200, "y": 0}}]}'
```

Ann proposes a move for Bo, which would take him straight through her. It gets a 409 that names them and the moment.

```sh
post $ANN /routines/1/revisions '{"changes": [{"dancer_id": 3, "count": 7, "spot": {"x": -600, "y": 0}}]}'
```

```json
{"error":"Ann and Bo would be closer than 50 cm at count 3.5.","code":"too_close","dancers":[{"id":2,"name":"Ann"},{"id":3,"name":"Bo"}],"count":3.5,"distance":0}
```

Her second proposal takes him around her. Cho sees whom it would move and approves it, and Bo reads his new path.

```sh
post $ANN /routines/1/revisions '{"changes": [{"dancer_id": 3, "count": 7, "spot": {"x": -600, "y": 200}}]}'
get $CHO /pending-moves
post $CHO /revisions/1/approve
get $BO /routines/1/my-path
```

```json
{"routine":{"id":1,"name":"Duet","limits":{"tempo":120,"min_spacing":50,"top_speed":300},"version":2},"placements":[{"count":0,"x":200,"y":0},{"count":7,"x":-600,"y":200}]}
```

## What's proved, and what's only tested
The numbers in brackets are those of the rules in NOTES.md. A *chart* is a routine's limits and placements. Plans,
trials, conflicts and updates are explained in the reference below.

### Proved
- The safety check passes a chart just when no two dancers are ever too close, on a count or between counts, and no
  move is too fast. It's exact, and never overflows. A chart that passes is only refused for its size. [1, 2]
- When the check finds a hazard, the dancers that it names really are too fast on that move, or too close at that
  count, even after rounding. [3]
- A change starts from the routine as it was read in the same transaction. The chart that goes to be saved is that one
  with every change made and nothing else altered, and it has passed the check. The history is given the same
  changes. [1, 2, 4]
- Placing and proposing drop none of the changes that were sent, and a proposal keeps the ones that were checked.
- An approval rechecks and makes all of a revision's changes, in its own routine and under its present limits, before
  it marks it approved. An adoption first makes every change of its plan, and no other, and none undoes another.
  Each overlap that's found in a plan is real. [1, 4]
- The search for conflicts finds them all, and no others. A revision that has none undoes no newer work, and one that
  has some is only applied if `overwrite` is the routine's present version. [10]
- A trial searches the chart that adopting its plan would save, and finds only real hazards. Unless its list is full
  and says so, it finds every move that's too fast and every pair that's ever too close. [11]
- The dancers that a revision is found to move are just those who'd be somewhere else at some instant, or would join
  or leave the routine.
- Making only one dancer's changes gives them the same path as making everyone's. A page of several updates has no
  more than 20,000 changes. [12]
- A chart that's built from the database's rows has just their placements. The rows that are picked to be deleted and
  added turn the old chart into the new one, and none is added to another routine.
- The compiler checks that only one function alters a routine's placements or limits, apart from adding the routine,
  and that it needs a choreographer and a safe chart. It also checks that a trial can't write, and that a statement
  takes its tables from src/access.stet, which hands out one team's rows, and one routine's placements and versions.
  The admin's statements and the lookup of a token aren't kept to a team. [5, 6, 7, 11]

The proofs assume that the library for big integers has stack enough to multiply two of 128 bits. Those about a
trial's reply also assume that two maps with the same entries, in the same order, behave alike.

### Checked as it runs
A proof can't see what a SQL statement does, or follow an answer back from another thread. So these rules are checked
each time, and a request that would break one fails and saves nothing.

- A routine is read back after it's saved, and has to be the chart that passed the check. Other routines aren't looked
  at, and another program's writes aren't checked for hazards. [1, 2, 4]
- A trial checks that the answer from its search's thread is about the chart that it sent there. Given that, it's
  proved that the reply has one entry for each hazard that the search listed, and has none just when the plan's
  outcome is safe. [11]
- The database checks that a revision is approved just when exactly one version applies it, in its routine and with
  all of its changes. It refuses to undo a decision, to edit a revision's changes or the record of what they replace,
  and to edit or delete a version. [4, 10]

### Only tested
Everything else is only tested, including that a good request succeeds at all.

- Random requests are compared with a plain model, in src/scenes/season.tests. That tests that the SQL reads and writes
  the right rows, that the limits and the plan that are used are the ones that were sent, that a proposal records
  what it would replace, and that replies say what was found. It also tests which versions are a member's updates,
  and that an adoption succeeds just when its trial was clear. [7, 10, 11, 12]
- The order of refusals, hazards and conflicts is only tested. So are a hazard's words and numbers, where a spell
  begins and ends, and that a trial's search never overflows. A count is sent to about 15 digits, which can miss a
  graze that lasts under a hundred-billionth of a count. [3, 11]
- Changes that arrive together are raced in simulation, and two real servers race to approve and adopt. Approvals and
  adoptions also go through simulated crashes, outages and lost replies, and are repeated under one
  `Idempotency-Key`. [1, 4, 10, 12]
- Every route is tried by each role and by another team, which tests the conditions in src/access.stet. Pairs of
  scenes that differ in one secret show that no reply gives it away to a dancer or another team, though timing isn't
  compared. [5, 6]
- Which tokens end is compared with a plain model, in src/scenes/token_model.tests. Tokens are also ended during other
  requests, on every route, and two choreographers race to remove each other. [8, 9]
- The scripts in test/ send the built server the largest routines, plans and updates, and time the slowest trials.
  Another team has to be answered within three seconds while 100 heavy trials arrive at once. [13]
- Blank names are tested, and so are tokens, revisions, versions and names from older builds.

## Reference
### Routes
| Route | Who | What it does |
|-|-|-|
| `POST /teams` | admin | Adds a team and its first choreographer |
| `POST /choreographers/:id/token?sign_out=` | admin | Issues or replaces a choreographer's token, and with `team`, ends all of the team's others |
| `GET /me`, `GET /members` | any member | The caller, and their team |
| `POST /members`, `PUT /members/:id/role` | choreographer | Adds a `dancer`, `captain` or `choreographer`, or changes their `role` |
| `POST`, `DELETE /members/:id/token` | choreographer | Issues, replaces or revokes a token |
| `GET /routines`, `GET /routines/:id` | any member | Names, limits and versions |
| `GET /routines/:id/my-path` | any member | The caller's own placements |
| `GET /routines/:id/my-updates?since=` | any member | The later versions that have a change for the caller |
| `GET /routines/:id/chart` | captain, choreographer | Everyone's placements |
| `POST /routines` | choreographer | Adds an empty routine |
| `POST /routines/:id/placements` | choreographer | Makes `changes` at once |
| `PATCH /routines/:id/limits` | choreographer | Sets any of `tempo`, `min_spacing` and `top_speed` |
| `POST /routines/:id/revisions` | captain | Proposes `changes`, with an optional `note` |
| `GET /routines/:id/revisions?status=`, `GET /revisions/:id` | captain, choreographer | Revisions, or one with its changes |
| `POST /revisions/:id/approve`, `/decline` | choreographer | Decides a pending revision |
| `POST /revisions/:id/withdraw` | the captain who proposed it | Takes it back |
| `POST /routines/:id/trial` | captain, choreographer | Lists a plan's hazards and conflicts, and changes nothing |
| `POST /routines/:id/adopt` | choreographer | Makes a plan as one version, and approves its revisions |
| `GET /pending-moves` | choreographer | Each pending revision in any routine, who proposed it, and whom it would move |
| `GET /routines/:id/versions`, `…/versions/:number` | captain, choreographer | The history, or one version with its changes |

A change places a dancer on a count, or with `"spot": null` removes that placement. A `too_close` rejection is shown
above. A `too_fast` one has the dancer, the move's `count` and `until_count`, and its `speed`.

A list comes in pages of up to 100 `items`, and you pass its `next` as `?after=` to get the next. A write that's sent
again within a day, with the same `Idempotency-Key` header, isn't done twice, apart from issuing a token.

### Limits
All numbers that you send are whole. Counts run from 0 to 10,000, and `x` and `y` are centimeters from
the middle of the floor, from -10,000 to 10,000. `tempo` is counts a minute, from 1 to 1,000.
`min_spacing` is in centimeters and `top_speed` in centimeters a second, each from 1 to 10,000. A routine
holds up to 200 dancers and 10,000 placements. A request may have 20,000 changes, in up to 4 MB, which is
enough to replace all of those.

A new name for a team, a member or a routine gets 400 if it's blank. Other names are kept as sent.

### Stale revisions
A revision's change *conflicts* if that dancer's placement on that count (a spot, or none) now differs both
from what it was when the revision was proposed and from what the change asks for. Approving it then gets
a 409, after any other refusal. Nothing changes, and the revision stays pending:

```json
{"error":"…","code":"stale","version":2,"conflicts":[{"dancer_id":3,"count":8,"was":{"x":100,"y":0},"now":null,"proposed":{"x":200,"y":0}}]}
```

That lists every conflict, by dancer id and then count. `POST /revisions/:id/approve?overwrite=2` approves
despite them, if 2 is still the routine's `version`. With any other version it's a plain approval, and
anything but a whole number gets 400.

### Plans
A *plan* is `{"revisions": [ids], "changes": [...], "limits": {...}}`: pending revisions, further changes,
and any of the three limits. Each part may be empty or left out. All are made together on the routine as it
stands, and only the outcome is checked. Changes that ask for the same thing count as one. Trying and
adopting both refuse, in this order:

| Refusal | For |
|-|-|
| 400 | An invalid change or limit, a repeated id, or over 100 revisions |
| 404 | A revision that isn't this routine's |
| 409 `not_pending` | A revision that's been decided |
| 409 `plan_too_large` | Over 20,000 changes, counting the revisions' and any repeats |
| 409 `overlap` | Two changes that ask different things for one dancer and count. `overlaps` lists each such `{"dancer_id", "count"}`, in that order |
| 409 `routine_full` | An outcome with too many dancers or placements |

Otherwise a trial gets 200, safe or not, with the routine's present `version` and:
- `hazards`: each move that's too fast, and each unbroken spell in which a pair is too close, in a
  rejection's form. A spell ends as soon as they're the spacing apart, even for an instant. Its entry gives
  its closest moment, or the earliest if tied. They're by `count`, then `too_fast` first, then by dancer ids.
- `more_hazards`: whether there are others, since only the first 1,000 are listed.
- `conflicts`: as for `stale`, each with its `revision_id`, which breaks ties. Hazards are found as if they
  were overwritten.

Adopting checks afresh, and answers as placing does. An unsafe plan gets a rejection that names one hazard.
Then conflicts get `stale`, listed as in a trial, and `?overwrite=` works as for approval. The version has
all of the plan's `changes`, once each, by dancer id and then count. Every version lists those that it
approved in `revision_ids`, in order of id, and has a `revision_id` just when that's exactly one.

To go on from the first example, these two revisions are each safe alone, but together they take Ann and Bo through
the middle at once. The second trial has Bo wait until count 4, and lists no hazard, so Cho adopts that plan.

```sh
post $CHO /routines '{"name": "Cross", "limits": {"tempo": 120, "min_spacing": 50, "top_speed": 300}}'
post $CHO /routines/2/placements '{"changes": [
  {"dancer_id": 2, "count": 0, "spot": {"x": -200, "y": 0}},
  {"dancer_id": 3, "count": 0, "spot": {"x": 0, "y": -200}}]}'
post $ANN /routines/2/revisions '{"changes": [{"dancer_id": 2, "count": 8, "spot": {"x": 200, "y": 0}}]}'
post $ANN /routines/2/revisions '{"changes": [{"dancer_id": 3, "count": 8, "spot": {"x": 0, "y": 200}}]}'
post $ANN /routines/2/trial '{"revisions": [2, 3]}'

PLAN='{"revisions": [2, 3], "changes": [{"dancer_id": 3, "count": 4, "spot": {"x": 0, "y": -200}}]}'
post $ANN /routines/2/trial "$PLAN"
post $CHO /routines/2/adopt "$PLAN"
get $CHO /routines/2/versions/2
```

Version 2 has all three changes, and `"revision_ids":[2,3]`. The first trial gets this 200:

```json
{"version":1,"hazards":[{"error":"Ann and Bo would be closer than 50 cm at count 4.","code":"too_close","dancers":[{"id":2,"name":"Ann"},{"id":3,"name":"Bo"}],"count":4,"distance":0}],"more_hazards":false,"conflicts":[]}
```

### Updates
`/my-updates` lists the versions after `since` that place the caller or remove one of their placements, oldest
first, even if that altered nothing or was undone later. `since` is a whole number from 0 to 1,000,000,000, or
0 if it's left out, and anything else gets 400. Send it again with each `after`.

Each item is as `/versions/:number` gives it, except that **a dancer gets only their own `changes`.** A page ends before
the version that would take it over 20,000 changes, but it has an item if any remain.

Bo learned his part in Cross at version 1. Making the two changes that this lists gives him his path now, and next
time he asks with `since=2`.

```sh
get $BO '/routines/2/my-updates?since=1'
```

```json
{"items":[{"version":{"version":2,"made_by":1,"made_at":"…","revision_ids":[2,3],"limits":{"tempo":120,"min_spacing":50,"top_speed":300}},"changes":[{"dancer_id":3,"count":4,"spot":{"x":0,"y":-200}},{"dancer_id":3,"count":8,"spot":{"x":0,"y":200}}]}]}
```

### Tokens, and handing a team over
A token *comes from* the member who issued it, and from everyone that the token they used came from. That stays so
when those earlier tokens are replaced, and holds when members replace their own. A token that the admin issues comes
from nobody.

- Revoking a member's token also ends every token that comes from them.
- So does changing their role from choreographer to another, but they keep their own token.
- Revoking and setting a role answer `{"signed_out": [{"id", "name"}]}`: everyone whose token that ended,
  in order of id. They keep their roles, placements and revisions, and can be issued new tokens.
- Revoking or demoting that would end the caller's own token gets 409 `own_access`, and changes nothing.
- Replacing a token ends only that one. A choreographer may replace another's. The admin is then the way
  back in, by signing the team out.
- **Replacing your own token can't be retried.** If that reply is lost, your old token has ended, and another
  choreographer or the admin has to issue one.

To hand a team over, the admin first issues the successor's token, by `POST /choreographers/:id/token`.
With that, the successor revokes or demotes the leaver, and issues new tokens to those who were signed out.

### Taking a team back
Replacing a stolen token isn't enough, since the thief may have issued others. The admin's
`POST /choreographers/:id/token?sign_out=team` issues that choreographer's token, and in the same step ends every
other token in their team, whoever issued it, and whenever. Roles, placements and revisions stay. Any other
`sign_out`, even an empty one, gets 400, and an id that isn't a choreographer's gets 404. Those end no token.

To go on from the examples above, someone has Cho's token, and lets themselves in:

```sh
post $CHO /members '{"name": "Eve", "role": "choreographer"}'
EVE=$(token $CHO /members/4)

CHO=$(post $ADMIN_TOKEN '/choreographers/1/token?sign_out=team' | cut -d'"' -f4)
get $EVE /me       # 401, as for Ann, Bo and Cho's earlier token
get $CHO /members  # Eve is still a choreographer
curl -s -X PUT 127.0.0.1:8080/members/4/role -H "Authorization: Bearer $CHO" --json '{"role": "dancer"}' -w '\n'
ANN=$(token $CHO /members/2) BO=$(token $CHO /members/3)
```

**Check everyone's role before you issue new tokens.** The thief may have added members, or promoted some. If they
demoted you, the admin has to use the id of someone who's still a choreographer, whose new token can restore your role.

### Heavy requests
**The times here are for the release build,** on four cores, unless they say otherwise. `stet run` makes the
development build, which can be five times slower.

Replacing all of a full routine's placements takes under a second. Sent alone, any trial within the limits is answered
within ten seconds, in either build. The slowest that we've found takes under a second, or about 3 in development.

A team's trials take turns, one at a time on each copy of the server, so they don't hold up other teams. One that has
waited 10 seconds for its turn gets 429 `busy`, and a server that's overloaded may answer 503. Both have `Retry-After`.

Teams have no other quotas, so **heavy requests that are sent together can fail or time out,** and can slow other
teams. A team can also fill the disk. With 100 pending revisions of 10,000 changes each, 40 requests at once for
`/pending-moves` held another team up for 7 seconds. The slowest such page that we've found takes 6 seconds alone.

`/my-updates` searches the versions after `since`. With 1,000 of them, of 20,000 changes each, a page takes
about a second, or 4 seconds for someone who's in none of them.

### Deploying
`stet release` builds it into out/, to run on the database that `DATABASE_URL` names. `HOST` and `PORT`
say where it listens, and `HOSTS` the names that it answers to. Several copies can share a database.

### Upgrading from an older build
The server migrates its database as it starts. Three things that an older build stored are treated differently.

- **A token that was issued before the server tracked sources comes from nobody,** so it won't end when its issuer
  leaves. Nobody can tell which tokens are that old, so sign out each team that has any, once, as shown under "Taking a
  team back".
- If a revision was proposed before the server checked for conflicts, what it was proposed against isn't known. So
  **each of its changes conflicts unless the placement (a spot, or none) is already what it asks for,** and the
  conflict's `was` is null. That goes for approval, trials and adoption, and `?overwrite=` works as usual.
- A blank name that's already stored still reads.
