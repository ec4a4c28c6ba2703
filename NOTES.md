# Notes

## Open questions
- **What is the game's damage formula?** The spec gives none. We take it that the boosts on an attacker add up, the exposures on a target add up, and the two totals multiply. If the game multiplies one boost by another, supporters are credited too little: two 50% boosts that turn 100 into 225 earn 112 of the 125. No rule can lower damage, so a weakness or a shield is `other`.
- **Should rounding even out over a battle?** Each hit is rounded by itself, so many like hits can all round one way. A 4% boost on 1,000 hits of 10 or 11 adds 400 and earns 0. Two equal effects are a point apart at most in each hit, but ended 41,500 to 40,500 over 2,000 hits when one changed caster halfway. Carrying each remainder to the next hit would even that out, and would change old reports.
- **Who earns a cast that adds nothing, because an equal one is already there?** We read "whichever was cast first" strictly, so the two casters share for as long as both casts last.
- **Has such a cast helped?** It has if it shared in a hit, even a recast under `keep` that changed nothing. So `never_helped` doesn't show casts that were merely needless.
- **Who loses the overkill of a finishing blow?** Everyone does, in proportion. So a supporter earns part of a blow that would have been fatal without help.
- **Should a corrected rule change old reports?** It does. A rebalanced build should therefore name a new rulebook.
- **How far is a build trusted?** Any build can dispute any battle whose name it knows, for good, and can store and ask without a quota. Battles could instead belong to the token that opened them, and a designer could settle a dispute.
- **Should a designer be able to drop a battle?** Nobody can, and AVERAGES replays every battle of its encounter each time, even those that it leaves out. The longest takes under a second with 20 effects in each hit, but about a minute with the 2,000 that the limits allow. Other clients aren't held up meanwhile.

## Rules that must always hold
1. The credits for a hit add up exactly to the health it removed, and nobody's is negative.
2. Equal effects get equal credit for a hit, apart from a rounding point, whichever was cast first and however many allies cast each. That includes effects that tie in a group.
3. A battle with missing events never counts in a balance average.
4. An effect earns credit only while it's active, and only for an ally's hit on an enemy.
5. Every point of a heal is reported as either restored or wasted.
6. An event that got `OK` is never lost, changed or counted twice, however late or often it's sent.

## Other rules that a user would notice
- A cast at tick 5 with `ticks=10` is active at tick 14, and not at 15.
- Past the limit on stacks, casters share by how many stacks each holds. Nobody holds more than the limit, so a further cast replaces that caster's oldest.
- A character with 1,000 active casts can still have one replaced that way.
- A refresh renews only the newest casts that fit the limit, and any of the same tick as those. Older ones run out as they would have.
- An effect earns nothing while its group has a stronger one, and still runs out.
- Every HIT counts against `hits`, including a miss and friendly fire.
- A hit that takes the last of a character's health ends the effects on that character, but not those that it cast on others.
- Teams are compared at the moment of the hit. What an enemy's effect adds stays with the attacker, and so does what attackers add for themselves.
- A hit on the attacker's own team is all `friendly_fire`, and isn't part of anyone's contribution. A heal counts whichever team it lands on.
- A hit is rounded for each effect, and then for each of its casters. A tied rounding point goes to the effect whose casters have earned least from it so far, then to the caster who has, then by name, and to the attacker last.
- A character and its effects are averaged over the counted battles that it joined, to two places, with a half rounded up.
- Names are compared byte for byte.
- A flawed battle is still reported, without the events that can't be played. EXPLAIN doesn't repeat its flaws.
- In a conflict, the first version is kept and the battle stays disputed for good. Battles and rules are never deleted.
