# Notes

## Open questions
None.

## Rules that must always hold
1. The credits for a hit add up exactly to the health it removed, and nobody's is negative.
2. Equal effects of one kind get equal credit for a hit, apart from a rounding point, whichever was cast first and however many allies cast each. That includes effects that tie in a group. Two that each have one caster, and are in all the same hits, also end the battle at most a point apart.
3. A battle with missing events, or whose clock goes back, never counts in any average, even one of openings.
4. An effect earns credit only while it's active, and only for an ally's hit on an enemy or, if it's a guard or a weakening, an enemy's hit on an ally. A caster is its own ally.
5. Every point of a heal is reported as either restored or wasted.
6. An event that got `OK` is never lost, changed or counted twice, however late or often it's sent.
7. A caster's credit for what an effect added or prevented doesn't drift away from its exact total as the hits go on.
8. Nothing carries from one battle to another, and a later event never changes an earlier hit's credits.
9. What's credited as prevented in a hit is never negative, and never more than the health that the target had left after it.
10. Guards and weakenings take no part in dividing the damage that was dealt. So below the limit on active casts, correcting an `other` to one of them changes nobody's credit for damage or healing.
11. An opening's credits, for damage and for what was prevented, are exactly the sum of the EXPLAINs of its hits. An opening that takes in the whole battle gives the same reply as a request without `first=`.
12. EXPLAIN never gives credits without a warning when an earlier event is missing or couldn't be played. A whole battle with no flaw gets no warning.
13. No query fails because builds are writing, and no query holds them up. Each answer comes from one moment's battles and rules, which for AVERAGES is the moment that it starts.

## Other rules that a user would notice

### Casts
- A cast at tick 5 with `ticks=10` is active at tick 14, and not at 15.
- Every HIT counts against `hits`, including a miss and friendly fire.
- An effect still runs out while its group has a stronger one.
- A hit that takes the last of a character's health ends the effects on that character, but not those that it cast on others.
- Past the limit on stacks, casters share by how many stacks each holds, for as long as those last. A cast has helped if it shared in a hit, even if it added nothing or was a needless recast.
- No caster holds more stacks than the limit, so a further cast replaces that caster's oldest. It does so even on a character with 1,000 active casts.
- A refresh renews only the newest casts that fit the limit, and any of the same tick as those. Older ones run out as they would have.

### Credit
- Everyone loses the overkill of a finishing blow, in proportion.
- What an enemy's effect adds stays with the attacker, and is rounded and owed together with the attacker's plain part. What attackers add for themselves stays their own too, but is owed like any other caster's.
- A hit on the attacker's own team is all `friendly_fire`, and isn't part of anyone's contribution or `taken`. A heal counts whichever team it lands on.
- A guard or a weakening that's outdone in its group earns no rescue. One whose share is rounded down to 0 does.

### Rounding
- Spare points go by what each caster is owed, and not by the total for an effect's casters. A caster is passed over only to keep an effect within a point of its exact share.
- Two who are owed the same, to the nearest millionth of a point, are tied. A tied rounding point goes to the effect whose casters have earned least from it so far, then to the caster who has, then by name, and to the attacker last.
- For what was prevented, the next in turn is whoever would get one more spare point, so its effect is still rounded down. Whether it's owed half a point is also judged to the nearest millionth.
- Effects that tie in a group are each rounded by themselves, so in one hit the group's total may be a point or more from exact.
- Only a caster's total for an effect is kept from drifting. How it divides between `own` and `support`, or between `self_defense` and `protection`, can drift, since a fraction that was earned in one hit may be paid in another.

### Requests
- A character and its effects are averaged over the counted battles that it joined, to two places, with a half rounded up.
- A flawed battle is still reported, without the events that can't be played.
- Until event 1 arrives, an opening counts from the lowest-numbered event that has.
- A query waits for a slow disk for as long as it takes, and doesn't get `ERR down` for that.
- Builds are the studio's own, and are trusted. They have no quotas. In a conflict, the first version is kept and the battle stays disputed for good.
- Names are compared byte for byte.
- A rule can't be deleted.
