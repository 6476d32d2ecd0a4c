# Shared Formation Book

An HTTP service on Postgres in which dance teams keep their formations. Choreographers place dancers
on counts, captains propose revisions, and dancers read their own paths. A change is rejected if it
would make anyone move too fast, or bring two dancers too close at any instant, even between counts.

## Running it
It needs Postgres 14 or later. This builds it and serves it at http://127.0.0.1:8080, on a
development database:

    export ADMIN_TOKEN=$(openssl rand -hex 16)
    stet run

`stet release` builds it into out/, to run on the database that `DATABASE_URL` names. `HOST` and `PORT`
say where it listens, and `HOSTS` the names that it answers to. Several copies can share a database.

## A first routine
On an empty database, with the same `ADMIN_TOKEN`:

```sh
post() { curl -s "127.0.0.1:8080$2" -H "Authorization: Bearer $1" --json "${3:-}" -w '\n'; }
get() { curl -s "127.0.0.1:8080$2" -H "Authorization: Bearer $1" -w '\n'; }
token() { post "$1" "$2/token" | cut -d'"' -f4; }

post $ADMIN_TOKEN /teams '{"name": "Comets", "choreographer": "Cho"}'
CHO=$(token $ADMIN_TOKEN /choreographers/1)
post $CHO /members '{"name": "Ann", "role": "captain"}'
post $CHO /members '{"name": "Bo", "role": "dancer"}'
ANN=$(token $CHO /members/2) BO=$(token $CHO /members/3)

post $CHO /routines '{"name": "Duet", "limits": {"tempo": 120, "min_spacing": 50, "top_speed": 300}}'
post $CHO /routines/1/placements '{"changes": [
  {"dancer_id": 2, "count": 0, "spot": {"x": -200, "y": 0}},
  {"dancer_id": 3, "count": 0, "spot": {"x": 200, "y": 0}}]}'

# The first would take Bo through Ann. The second goes around her.
post $ANN /routines/1/revisions '{"changes": [{"dancer_id": 3, "count": 7, "spot": {"x": -600, "y": 0}}]}'
post $ANN /routines/1/revisions '{"changes": [{"dancer_id": 3, "count": 7, "spot": {"x": -600, "y": 200}}]}'
get $CHO /pending-moves
post $CHO /revisions/1/approve
get $BO /routines/1/my-path
```

The first proposal gets a 409:

```json
{"error":"Ann and Bo would be closer than 50 cm at count 3.5.","code":"too_close","dancers":[{"id":2,"name":"Ann"},{"id":3,"name":"Bo"}],"count":3.5,"distance":0}
```

A `too_fast` rejection has the dancer, the move's `count` and `until_count`, and its `speed`.

## Two revisions that clash
To go on from there, these are each safe alone, but together they take Ann and Bo through the middle at once:

```sh
post $CHO /routines '{"name": "Cross", "limits": {"tempo": 120, "min_spacing": 50, "top_speed": 300}}'
post $CHO /routines/2/placements '{"changes": [
  {"dancer_id": 2, "count": 0, "spot": {"x": -200, "y": 0}},
  {"dancer_id": 3, "count": 0, "spot": {"x": 0, "y": -200}}]}'
post $ANN /routines/2/revisions '{"changes": [{"dancer_id": 2, "count": 8, "spot": {"x": 200, "y": 0}}]}'
post $ANN /routines/2/revisions '{"changes": [{"dancer_id": 3, "count": 8, "spot": {"x": 0, "y": 200}}]}'
post $ANN /routines/2/trial '{"revisions": [2, 3]}'

# Mend it by having Bo wait until count 4. That trial has no hazards, so adopt the plan.
PLAN='{"revisions": [2, 3], "changes": [{"dancer_id": 3, "count": 4, "spot": {"x": 0, "y": -200}}]}'
post $ANN /routines/2/trial "$PLAN"
post $CHO /routines/2/adopt "$PLAN"
get $CHO /routines/2/versions/2
```

Version 2 has all three changes, and `"revision_ids":[2,3]`. The first trial gets a 200:

```json
{"version":1,"hazards":[{"error":"Ann and Bo would be closer than 50 cm at count 4.","code":"too_close","dancers":[{"id":2,"name":"Ann"},{"id":3,"name":"Bo"}],"count":4,"distance":0}],"more_hazards":false,"conflicts":[]}
```

## Catching up
Bo learned his part in Cross at version 1, and missed the rehearsal where that plan was adopted:

```sh
get $BO '/routines/2/my-updates?since=1'
```

```json
{"items":[{"version":{"version":2,"made_by":1,"made_at":"…","revision_ids":[2,3],"limits":{"tempo":120,"min_spacing":50,"top_speed":300}},"changes":[{"dancer_id":3,"count":4,"spot":{"x":0,"y":-200}},{"dancer_id":3,"count":8,"spot":{"x":0,"y":200}}]}]}
```

Making those two changes on the path that he learned gives his path now. Next time he asks with `since=2`.

## The API
| Route | Who | What it does |
|-|-|-|
| `POST /teams` | admin | Adds a team and its first choreographer |
| `POST /choreographers/:id/token?sign_out=` | admin | Issues or replaces a choreographer's token, and with `team`, ends all of the team's others |
| `GET /me`, `GET /members` | any member | The caller, and their team |
| `POST /members`, `PUT /members/:id/role` | choreographer | Adds a `dancer`, `captain` or `choreographer`, or changes their `role` |
| `POST`, `DELETE /members/:id/token` | choreographer | Issues, replaces or revokes a token |
| `GET /routines`, `GET /routines/:id` | any member | Names, limits and versions |
| `GET /routines/:id/my-path` | any member | The caller's own placements |
| `GET /routines/:id/my-updates?since=` | any member | The later versions that have a change for the caller |
| `GET /routines/:id/chart` | captain, choreographer | Everyone's placements |
| `POST /routines` | choreographer | Adds an empty routine |
| `POST /routines/:id/placements` | choreographer | Makes `changes` at once |
| `PATCH /routines/:id/limits` | choreographer | Sets any of `tempo`, `min_spacing` and `top_speed` |
| `POST /routines/:id/revisions` | captain | Proposes `changes`, with an optional `note` |
| `GET /routines/:id/revisions?status=`, `GET /revisions/:id` | captain, choreographer | Revisions, or one with its changes |
| `POST /revisions/:id/approve`, `/decline` | choreographer | Decides a pending revision |
| `POST /revisions/:id/withdraw` | the captain who proposed it | Takes it back |
| `POST /routines/:id/trial` | captain, choreographer | Lists a plan's hazards and conflicts, and changes nothing |
| `POST /routines/:id/adopt` | choreographer | Makes a plan as one version, and approves its revisions |
| `GET /pending-moves` | choreographer | Each pending revision in any routine, who proposed it, and whom it would move |
| `GET /routines/:id/versions`, `…/versions/:number` | captain, choreographer | The history, or one version with its changes |

A change places a dancer on a count, or with `"spot": null` removes that placement. A list comes in
pages of up to 100 `items`: pass its `next` as `?after=`. A write that's sent again within a day, with
the same `Idempotency-Key` header, isn't done twice, apart from issuing a token. **Replacing your own token can't
be retried:** if that reply is lost, your old token has ended, and another choreographer or the admin has to issue one.

### Leaving, and handing a team over
A token *comes from* the member who issued it, and from everyone that the token they used came from. That
stays so when those earlier tokens are replaced, and holds when members replace their own. A token that
the admin issues comes from nobody. **So does one issued before the server kept track of this,** so it
won't end when its issuer leaves. Nobody can tell which tokens are that old, so after an upgrade from such a
build, sign out each team that has any, once, as shown below.

- Revoking a member's token also ends every token that comes from them.
- So does changing their role from choreographer to another, but they keep their own token.
- Revoking and setting a role answer `{"signed_out": [{"id", "name"}]}`: everyone whose token that ended,
  in order of id. They keep their roles, placements and revisions, and can be issued new tokens.
- Revoking or demoting that would end the caller's own token gets 409 `own_access`, and changes nothing.
- Replacing a token ends only that one. A choreographer may replace another's. The admin is then the way
  back in, by signing the team out.

To hand a team over, the admin first issues the successor's token, by `POST /choreographers/:id/token`.
With that, the successor revokes or demotes the leaver, and issues new tokens to those who were signed out.

### Taking a team back
Replacing a stolen token isn't enough, since the thief may have issued others. The admin's
`POST /choreographers/:id/token?sign_out=team` issues that choreographer's token, and in the same step ends every
other token in their team, whoever issued it, and whenever. Roles, placements and revisions stay. Any other
`sign_out`, even an empty one, gets 400, and an id that isn't a choreographer's gets 404. Those end no token.

To go on from the examples above, someone has Cho's token, and lets themselves in:

```sh
post $CHO /members '{"name": "Eve", "role": "choreographer"}'
EVE=$(token $CHO /members/4)

CHO=$(post $ADMIN_TOKEN '/choreographers/1/token?sign_out=team' | cut -d'"' -f4)
get $EVE /me       # 401, as for Ann, Bo and Cho's earlier token
get $CHO /members  # Eve is still a choreographer
curl -s -X PUT 127.0.0.1:8080/members/4/role -H "Authorization: Bearer $CHO" --json '{"role": "dancer"}' -w '\n'
ANN=$(token $CHO /members/2) BO=$(token $CHO /members/3)
```

**Check everyone's role before you issue new tokens.** The thief may have added members, or promoted some. If they
demoted you, the admin has to use the id of someone who's still a choreographer, whose new token can restore your role.

### Stale revisions
A revision's change *conflicts* if that dancer's placement on that count (a spot, or none) now differs both
from what it was when the revision was proposed and from what the change asks for. Approving it then gets
a 409, after any other refusal. Nothing changes, and the revision stays pending:

```json
{"error":"…","code":"stale","version":2,"conflicts":[{"dancer_id":3,"count":8,"was":{"x":100,"y":0},"now":null,"proposed":{"x":200,"y":0}}]}
```

That lists every conflict, by dancer id and then count. `POST /revisions/:id/approve?overwrite=2` approves
despite them, if 2 is still the routine's `version`. With any other version it's a plain approval, and
anything but a whole number gets 400.

If a revision was proposed before the server checked for conflicts, what it was proposed against isn't known. So
**each of its changes conflicts unless the placement (a spot, or none) is already what it asks for,** and the
conflict's `was` is null. That goes for approval, trials and adoption, and `?overwrite=` works as usual.

### Plans
A *plan* is `{"revisions": [ids], "changes": [...], "limits": {...}}`: pending revisions, further changes,
and any of the three limits. Each part may be empty or left out. All are made together on the routine as it
stands, and only the outcome is checked. Changes that ask for the same thing count as one. Trying and
adopting both refuse, in this order:

| Refusal | For |
|-|-|
| 400 | An invalid change or limit, a repeated id, or over 100 revisions |
| 404 | A revision that isn't this routine's |
| 409 `not_pending` | A revision that's been decided |
| 409 `plan_too_large` | Over 20,000 changes, counting the revisions' and any repeats |
| 409 `overlap` | Two changes that ask different things for one dancer and count. `overlaps` lists each such `{"dancer_id", "count"}`, in that order |
| 409 `routine_full` | An outcome with too many dancers or placements |

Otherwise a trial gets 200, safe or not, with the routine's present `version` and:
- `hazards`: each move that's too fast, and each unbroken spell in which a pair is too close, in a
  rejection's form. A spell ends as soon as they're the spacing apart, even for an instant. Its entry gives
  its closest moment, or the earliest if tied. They're by `count`, then `too_fast` first, then by dancer ids.
- `more_hazards`: whether there are others, since only the first 1,000 are listed.
- `conflicts`: as for `stale`, each with its `revision_id`, which breaks ties. Hazards are found as if they
  were overwritten.

Adopting checks afresh, and answers as placing does. An unsafe plan gets a rejection that names one hazard.
Then conflicts get `stale`, listed as in a trial, and `?overwrite=` works as for approval. The version has
all of the plan's `changes`, once each, by dancer id and then count. Every version lists those that it
approved in `revision_ids`, in order of id, and has a `revision_id` just when that's exactly one.

### Updates
`/my-updates` lists the versions after `since` that place the caller or remove one of their placements, oldest
first, even if that altered nothing or was undone later. `since` is a whole number from 0 to 1,000,000,000, or
0 if it's left out, and anything else gets 400. Send it again with each `after`.

Each item is as `/versions/:number` gives it, except that **a dancer gets only their own `changes`,** since
they see no path but their own. A page shows up to 20,000 changes, so it may be cut short, but it has an item
if any remain.

### Limits
All numbers that you send are whole. Counts run from 0 to 10,000, and `x` and `y` are centimeters from
the middle of the floor, from -10,000 to 10,000. `tempo` is counts a minute, from 1 to 1,000.
`min_spacing` is in centimeters and `top_speed` in centimeters a second, each from 1 to 10,000. A routine
holds up to 200 dancers and 10,000 placements. A request may have 20,000 changes, in up to 4 MB, which is
enough to replace all of those.

A new name for a team, a member or a routine gets 400 if it's only spaces, tabs or line breaks. Other names
are kept as sent, and blank ones that are already stored still read.

### Heavy requests
**The times here are for the release build,** on four cores, unless they say otherwise. `stet run` makes the
development build, which can be five times slower.

Replacing all of a full routine's placements takes under a second. Sent alone, any trial within the limits is answered
within ten seconds, in either build. The slowest that we've found takes under a second, or about 3 in development.

A team's trials take turns, one at a time on each copy of the server, so they don't hold up other teams. One that has
waited 10 seconds for its turn gets 429 `busy`, and a server that's overloaded may answer 503. Both have `Retry-After`.

Teams have no other quotas, so **heavy requests that are sent together can fail or time out,** and can slow other
teams. A team can also fill the disk. With 100 pending revisions of 10,000 changes each, 40 requests at once for
`/pending-moves` held another team up for 7 seconds. The slowest such page that we've found takes 6 seconds alone.

`/my-updates` searches the versions after `since`. With 1,000 of them, of 20,000 changes each, a page takes
about a second, or 4 seconds for someone who's in none of them.

## What's proved, and what's only tested
The numbers in brackets are those of the rules in NOTES.md.

**Proved of every chart,** which is a routine's limits and placements:
- A chart passes the safety check just when no two dancers are ever closer than the spacing, on a count or
  between counts, and no move is faster than the top speed. The check is exact, and never overflows. A chart
  that passes is only refused for its size. [1, 2]
- When the check finds a hazard, the dancers that it names really are too fast on that move, or too
  close at the count that it names, even after rounding. That count is from 0 to 10,000. [3]
- A trial's search finds only real hazards, and finds none just when the chart is safe. Unless its list is
  full and says that there are more, it has every move that's too fast, and every pair that's ever too close.
  It's only tested that a pair gets one entry for each of its spells, and that this search never
  overflows. [11]
- Merging a plan's changes adds none, and leaves one for each dancer and count, so none undoes another. It
  only drops a change where it reports an overlap, and each overlap is real. [4]
- Making a list of changes to a chart makes all of them, and alters nothing else. [4]
- Making only one dancer's changes gives them the same path as making everyone's. That their updates have
  those changes is only tested. [12]
- The search for conflicts finds every change that conflicts, and no other. If it finds none, the revision
  undoes nothing that was placed or removed since it was proposed, even if it's from an older build. [10]
- The dancers that a revision is said to move are just those who'd be somewhere else at some instant,
  or would join or leave the routine.
- A chart that's built from the database's rows has just their placements. The rows that are picked to be
  deleted and added turn the old chart into the new one, and none is added to another routine.

**Proved of requests:**
- A change starts from the routine as it was read in the same transaction. The chart that goes to be saved
  is that one with all of the changes made, and it has passed the check. The history is given the same
  changes. [1, 2, 4]
- Placing and proposing drop none of the changes that were sent. A proposal keeps the same changes that
  passed the check.
- Approval rechecks and makes all of a revision's changes, in its own routine and under that routine's
  present limits, before it marks the revision approved in the same transaction. [1, 4]
- Adoption makes every change of the plan's revisions, every further change that was sent, and no other,
  before it marks any revision approved. [4]
- Approval and adoption only make a revision's conflicting change if `overwrite` is the routine's present
  version. If a revision has a record of what the placements were, this relies on it. That each new proposal
  stores that record is only tested. [10]
- A trial searches the chart that adopting its plan would save, and lists no hazard just when that's safe. That it
  tries the plan that was sent, lists its conflicts, and replies with that list is only tested. [11]
- A page of updates that has several versions has no more than 20,000 changes.

**Where the proofs stop.** They say what's true of a change if it's saved. These are only tested:
- That a good request succeeds, and that one which succeeds was saved.
- That the limits which are checked and saved are the ones that were sent.
- That the SQL reads and writes the right rows, such as the revisions that a plan names.
- That a reply says what was found.

The proofs assume that the library for big integers has stack enough to multiply two of 128 bits.

**Checked by the compiler:** one function writes placements or alters a routine's limits, and it needs a
choreographer and a chart that has passed the check. The route that adds a routine may also write to the
table of routines. A statement only gets its caller's team's rows, unless it's the admin's or looks up a
token, and gets placements and versions for one routine at a time. The conditions that pick those rows,
in src/access.stet, are only tested. A trial can't write at all. [5, 6, 7, 11]

**Checked on every change, as it runs:** the routine is read back after it's saved. Unless its limits and
placements are just those of the chart that passed the check, the request fails with 500 and saves
nothing. That takes about 20 ms for the largest routine. It doesn't look at other routines, and another
program's writes to the database aren't checked for hazards. [1, 2, 4]

**Checked by the database at each commit:** a revision is marked approved if and only if the history has
a version for it. It has at most one, whether it's approved alone or in a plan, and that has its routine
and all of its changes. Its changes, and the record of what they replace, are never edited, and its decision is
final. No version is ever edited or deleted. [4, 10]

**Only tested:**
- That statements read and write the right rows, so that a team's routines stay apart, and that replies
  say what was found. Random requests to three routines are compared with a plain model, in
  src/scenes/season.tests. That covers each verdict, the tables, the history and `/pending-moves`. [7]
- A rejection's words and numbers as they're sent, and that its count is the closest in the first stretch
  where the pair is too close. A count is only sent to 15 digits or so, which can miss a graze that lasts
  under a hundred-billionth of a count. [3]
- That a team's changes take turns, so those that arrive together can't collide. Approvals, placements,
  limits and decisions race in simulation, and two real servers race to approve. [1]
- That only a revision with conflicts gets `stale`, and after approval's other refusals; that reply's
  contents and order; and that an approval which races newer work doesn't discard it. [10]
- Where a spell begins and ends, its closest moment, the order of a trial's hazards and conflicts, and which
  1,000 hazards come first. The order of a plan's refusals, and that an adoption succeeds just when its trial
  was clear. Random plans are tried, adopted and compared with the model. [11]
- That an adoption which races another, a decision or a placement is made whole or not at all, and applies
  no revision twice. Two real servers race to adopt, too. [4]
- That an approval or an adoption is applied whole or not at all, through simulated crashes, outages and lost
  replies, and that a write isn't done twice for one `Idempotency-Key`. [4]
- Which versions are a member's updates, their order and their pages, and that a dancer's have only their own
  changes. After each random season, everyone's are compared with the model, and made on their old path to give
  their present one. A member also catches up while versions are being made. [6, 12]
- Who may see and change what, on every route. [5, 6]
- That every route refuses a token that's replaced or revoked while its request is arriving, and that
  a replacement can't be undone by a request that races it. [8]
- Which tokens end when a member is revoked or demoted, and that the team keeps a choreographer who can
  sign in. Random requests are compared with a plain model, in src/scenes/token_model.tests. Removals race each other
  and new tokens, and every route refuses a token whose issuer is removed as its request arrives. [8, 9]
- That signing a team out ends all of its earlier tokens, even those from older builds, and none of another
  team's. It's in the same model, it races new tokens and other changes, and every route refuses a token whose
  team is signed out as its request arrives. So does a trial that's waiting for its turn. [8]
- That another team's small requests are answered within three seconds while one team sends 100 heavy trials at
  once, and that small trials which arrive together are all answered. [13]
- That no reply to a dancer depends on where others go or on a pending revision, and that none to another
  team depends on an approval. Each is played in two worlds that differ in just that. Timing isn't
  compared, and ids do give away some counts (see NOTES.md). [6]
- That blank names are refused, and that tokens, revisions, versions and names from older builds still work.
- The limits on a routine's size, at their edges, through the built server, and that one request can
  turn a full routine into any other. The same for a plan's size, and that the slowest trials take under
  ten seconds in the development build. And where a page of the largest updates ends.
