# Reviews

## 2027-01-07, at 779325d
**No bug found.** All of this was tried against a running server on Postgres:
- 12,000 random trials, on tiny grids full of ties and at the edges of the floor and the counts, and 9,800 random
  steps of placing, proposing, approving and adopting. Verdicts, hazards, conflicts, `/pending-moves` and the pages
  of `/my-updates` all matched a separate model in exact fractions. A graze of a billionth of a cm was caught.
- Odd names, notes, JSON, `since`, `limit` and `after`; another team's choreographer; and writes repeated under
  one key, also after a new token and a demotion.
- Approvals, adoptions and withdrawals at once; two choreographers removing each other; and reading paths while
  they change. An adoption that was killed part way left nothing, and its retry was made once.
- An upgrade from 5615b9d, with its tokens, revisions and versions.
- The largest charts, plans and pages. Alone, the slowest trial took 2.7 s, and `/pending-moves` 7.3 s.

### For the owner to decide
README.md or NOTES.md names each of these gaps, so they aren't counted as bugs. Each was seen, and could hurt a user.
1. **A leaver can still take a team over with a token from before the upgrade.** On 5615b9d, choreographer B issued
   choreographer C's token. After the upgrade A revoked B, and `signed_out` was B alone. With C's token, of which B
   could have a copy, revoking A got 200, and A then got 401. No reply says which tokens are that old. Should an
   upgrade end them?
2. **A revision from before the upgrade overwrites newer work with no warning.** On 5615b9d, one was proposed with P
   at (200, 0) on count 8. After the upgrade, P was placed at (0, 100) there. A trial listed no conflict, and a plain
   approval got 200 and put P on (200, 0). Should such revisions need `overwrite`?
3. **One captain can hold up every team.** With 40 of the largest trials sent at once, another team's single
   placement took 12 s, and with 8 it took 3 s. None failed. README.md's example is 8 s, and needs a choreographer
   and a lot of stored data. This needs only a captain's token and 200 members. Is "no quotas" still wanted?

NOTES.md's open question stands too: a dancer's updates have only their own `changes`, though the ticket says that
each item is the whole version.
