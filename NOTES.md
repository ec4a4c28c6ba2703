# Notes

## Open questions
- **What is the game's damage formula?** The spec gives none. We take it that the boosts on an attacker add up, the exposures on a target add up, and the two totals multiply. If the game multiplies one boost by another, supporters are credited too little.
- **Who earns a cast that adds nothing, because an equal one is already there?** We read "whichever was cast first" strictly, so the two casters share for as long as both casts last.
- **Who loses the overkill of a finishing blow?** Everyone does, in proportion. So a supporter earns part of a blow that would have been fatal without help.
- **Should a corrected rule change old reports?** It does. A rebalanced build should therefore name a new rulebook.

## Rules that must always hold
1. The credits for a hit add up exactly to the health it removed, and nobody's is negative.
2. Equal effects get equal credit for a hit, apart from a rounding point, whichever was cast first.
3. A battle with missing events never counts in a balance average.
4. An effect earns credit only while it's active, and only for an ally's hit on an enemy.
5. Every point of a heal is reported as either restored or wasted.
6. An event that got `OK` is never lost, changed or counted twice, however late or often it's sent.
