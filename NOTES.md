# Notes

## Open questions about the spec
None.

## Rules that must always hold
1. No two dancers in a routine are ever closer than its minimum spacing, on a count or between counts.
2. Nobody in a routine ever has to move faster than its top speed.
3. A change is only called unsafe if it is, and the rejection names the dancers and a moment at which it is.
4. Two changes that are safe separately never combine into a collision, even if they arrive together.
5. A revision is applied whole and once, or not at all.
6. Only a choreographer changes a routine. A captain's revision moves nobody until it's approved.
7. A dancer sees no path but their own, and nobody sees or changes anything of another team's.
8. A change to one routine alters no other, and what's shown for a routine is its own.
9. Once a token has been replaced or revoked, it changes nothing, even by a request that had already begun.
10. Once a choreographer is revoked or demoted, no other member's token that came from them until then does
    anything, even in a change that had already begun.
11. No revoking or demoting, even two at once, leaves a team without a choreographer who can sign in.
12. Approval never overwrites a conflicting placement unless the choreographer asked for that on the
    routine's present version, however old the revision is, and even when requests arrive together. Nor does
    adoption.
13. A trial changes nothing, invents no hazard, and leaves none out, up to its 1,000.
14. While the routine and the revisions stay as they were, a plain adoption of a tried plan succeeds just when
    the trial listed no hazard and no conflict.
15. An adoption makes every change and approves every revision, or does nothing. No revision is applied twice,
    or once declined or withdrawn, even when requests arrive together.
16. A member's updates since a version are every later one that has a change for them, once and in order, and
    no other.
17. Making their listed changes in turn, on their path as it was at that version, gives their path as it is now.
18. Once the admin has signed a team out, none of its earlier tokens does anything, even in a change that had
    already begun. No other team's token ends.
19. Another team's trials don't keep a team's requests from working.

## Other rules
The owner has settled these:
- A dancer stands on their first spot until that count, and on their last one afterwards, and others have
  to keep clear. There's no "off stage", so to take a dancer off, place them in the wings.
- A choreographer's own changes, to placements or to limits, pass the same check as a revision.
- A revision that fails its recheck at approval stays pending, so it can be approved later, or declined.
- "All routines" means one team's. Someone who works with two teams has two tokens.
- Ids may be numbered across teams, so the gaps in a team's show how many rows the others have added.
- The admin may issue any choreographer's token, even a leaver's, and so can enter any team.
- Teams have no quotas, apart from their trials taking turns.
- A choreographer may replace another's token. The admin is then the way back in.
- A dancer's updates have only their own changes.
- Two of a plan's own `changes` for one dancer and count are merged or get `overlap`, and over 20,000 get
  `plan_too_large`, though placing gives 400 for both. Removing a placement that the routine lacks gets 400,
  even if one of the plan's revisions adds or removes it.

The builder chose these:
- Exactly the minimum spacing, and exactly the top speed, are allowed.
- A rejection names one hazard, which needn't be the earliest. Speeds are checked before spacing. For a
  collision, the moment is the pair's closest in the first stretch between placements where they're too
  close. It's rounded to a thousandth of a count, or more finely if they'd be clear by then. A distance
  or a speed is rounded to a thousandth, but never onto its limit.
- A proposal is checked against the routine as it stands, without other pending revisions. An unsafe one
  isn't kept.
- Placing or proposing is refused if it has two changes for one dancer and count, or removes a placement that
  isn't there. But if that placement has gone by the time of approval or adoption, the rest still applies.
- A plan's part or limit that's null gets 400. A routine that isn't the team's gets 404 after a 400 for the
  plan's form, and before one for a change's dancer, removal or missing `spot`, as in placing.
- An `overwrite` that's negative or huge is just another version. An empty one gets 400. That 400 comes
  before the revision is looked up, and so before its refusals.
- A revision "moves" a dancer who'd be somewhere else at some instant, or would join or leave the routine.
  A pending one that moves nobody is listed with no dancers, and one that's unsafe or stale is still listed.
- Each accepted change to a routine makes a new version, even if it alters nothing, as an empty plan does.
- A dancer can tell from a routine's `version` that it has changed, even if their own path hasn't.
- A dancer's update has all of that version's `revision_ids`, even those of revisions that only changed others.
- What an update shows goes by the caller's role now, and not their role when the version was made.
- A page of updates ends before the version that would take it over 20,000 changes. Only those that the caller
  is shown count, so where a dancer's page ends says nothing of the others.
- A trial gets 401 and 403 before it waits for its turn, and its other refusals after, so `busy` can come before
  those. It's tried on the routine as it is at its turn, and the token and role are checked again then.
- A bad `since` gets 400 before the routine is looked up.
- Any member can be placed, whatever their role. Only captains propose, since choreographers needn't.
- Someone leaves by having their token revoked. Their name, placements and pending revisions stay.
- A choreographer can't set their own role, though they'd keep their token. That gets `own_access` too.
- A bad `sign_out` gets 400 before the choreographer is looked up, and so does one that's sent twice.
- Revoking a member who has no token still ends the tokens that come from them.
- A version's time is when its request began to wait for its turn, so order versions by their numbers.
- Names have 1 to 100 characters and needn't be unique, and a note has up to 1,000.
- In a name, Unicode's spaces and line breaks count as blank too, but zero-width characters don't.
- Teams, members, routines, revisions and versions are never deleted or renamed.
