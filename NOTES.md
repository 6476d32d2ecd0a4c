# Notes

## Open questions about the spec
- **Where is a dancer before their first placement, and after their last?** The spec only speaks of
  what's between. Here they stand on that spot, and others have to keep clear of it. There's no
  "off stage", so to take a dancer off, place them in the wings.
- **Does "a revision is rejected" cover a choreographer's own changes?** Here it does: placing dancers,
  or changing the tempo, the spacing or the top speed, passes the same check.
- **What becomes of a revision that fails its recheck at approval?** Here the approval is refused and
  the revision stays pending, so it can be approved once the way is clear, or declined.
- **Does "across all routines" go beyond one team?** Here it doesn't. A token belongs to one member of
  one team, so someone who works with two teams has two tokens.
- **May a team learn how busy the others are?** Here it can. Members, routines and revisions are numbered
  across all teams, so the gaps in a team's ids show how many the others have added, though not what.
- **May the admin enter a team?** Here they can, by issuing any choreographer's token, even a leaver's.
  That's how a lost token is replaced. Otherwise a team that lost its last one would be shut out for good.
- **Should a team have a quota?** Here it has none, so one team can fill the disk or slow the others. With
  100 pending revisions of 10,000 changes each, 40 requests at once for `/pending-moves` held another team
  up for 8 seconds. A limit on a team's open requests would help, but could refuse a large cast at rehearsal.
  The slowest page found takes about 12 seconds alone: 100 revisions that each hand one dancer's 10,000
  placements to another.

## Rules that must always hold
1. No two dancers in a routine are ever closer than its minimum spacing, on a count or between counts.
2. Nobody in a routine ever has to move faster than its top speed.
3. A change is only called unsafe if it is, and the rejection names the dancers and a moment at which it is.
4. Two changes that are safe separately never combine into a collision, even if they arrive together.
5. A revision is applied whole and once, or not at all.
6. Only a choreographer changes a routine. A captain's revision moves nobody until it's approved.
7. A dancer sees no path but their own, and nobody sees or changes anything of another team's.
8. A change to one routine alters no other, and what's shown for a routine is its own.
9. Once a token has been replaced or revoked, it changes nothing, even by a request that had already begun.
10. Once a choreographer is revoked or demoted, no other member's token that came from them until then does
    anything, even in a change that had already begun.
11. No revoking or demoting, even two at once, leaves a team without a choreographer who can sign in.
12. Approval never overwrites a conflicting placement unless the choreographer asked for that on the
    routine's present version, even when requests arrive together.

## Other rules
- Exactly the minimum spacing, and exactly the top speed, are allowed.
- A rejection names one hazard, which needn't be the earliest. Speeds are checked before spacing. For a
  collision, the moment is the pair's closest in the first stretch between placements where they're too
  close. It's rounded to a thousandth of a count, or more finely if they'd be clear by then. A distance
  or a speed is rounded to a thousandth, but never onto its limit.
- A proposal is checked against the routine as it stands, without other pending revisions. An unsafe one
  isn't kept.
- A request is refused if it has two changes for one dancer and count, or removes a placement that isn't
  there. But if that placement has gone by the time of approval, the rest of the revision still applies.
- An `overwrite` that's negative or huge is just another version. An empty one gets 400. That 400 comes
  before the revision is looked up, and so before its refusals.
- A revision "moves" a dancer who'd be somewhere else at some instant, or would join or leave the routine.
  A pending one that moves nobody is listed with no dancers, and one that's unsafe or stale is still listed.
- Each accepted change to a routine makes a new version, even if it alters nothing.
- A dancer can tell from a routine's `version` that it has changed, even if their own path hasn't.
- Any member can be placed, whatever their role. Only captains propose, since choreographers needn't.
- Someone leaves by having their token revoked. Their name, placements and pending revisions stay.
- A choreographer can't set their own role, though they'd keep their token. That gets `own_access` too.
- Revoking a member who has no token still ends the tokens that come from them.
- A version's time is when its request began to wait for its turn, so order versions by their numbers.
- Names have 1 to 100 characters and needn't be unique, and a note has up to 1,000.
- A new name that's only spaces, tabs or line breaks gets 400. That includes Unicode's, such as a no-break
  space, but not zero-width characters. Other names are kept as sent, and stored blank ones still read.
- Teams, members, routines, revisions and versions are never deleted or renamed.
