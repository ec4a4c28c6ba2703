# Battle Credit Collector

This server shows a game's designers what their support characters really contribute. Test builds send it combat events over TCP, and designers give it the rules for how effects stack, refresh and expire. It works out which effects were active at each hit, and shares the damage among the attacker and the allies who strengthened it. It also credits the damage that the target's allies prevented.

Designers can then read each character's contribution, protection, wasted healing and casts that never helped. They can ask about one battle or average over an encounter, in full or for just the opening.

## Running it

In bash, these commands build the server, start it, and wait until it's listening:

    stet build
    export BUILD_TOKENS=nightly:$(openssl rand -hex 16) DESIGNER_TOKENS=aiko:$(openssl rand -hex 16)
    tmp/main --listen 127.0.0.1:7000 --data data &
    until (: > /dev/tcp/127.0.0.1/7000) 2> /dev/null; do sleep 0.1; done

Each variable holds `name:token` pairs, with commas between them. The server keeps its rules and battles in the folder `data`. The connection isn't encrypted, so keep it on the studio's network.

Now, in the same shell, set two rules, send three battles and ask for the results. The bard supports the knight in `b1`, she stands by in `b2`, and `b3` never finishes.

    exec 3<> /dev/tcp/127.0.0.1/7000
    cat >&3 <<EOT
    AUTH designer ${DESIGNER_TOKENS#*:}
    RULE v1 anthem boost 50% ticks=30
    RULE v1 crack expose 20% ticks=10 stacks=3
    BATTLE b1 cave v1
    EVENT b1 1 0 JOIN knight party
    EVENT b1 2 0 JOIN bard party
    EVENT b1 3 0 JOIN ogre foes
    EVENT b1 4 1 CAST bard knight anthem
    EVENT b1 5 2 CAST bard ogre crack
    EVENT b1 6 3 HIT knight ogre 180 500
    EVENT b1 7 4 HEAL bard knight 80 30
    EVENT b1 8 5 CAST bard bard anthem
    EVENT b1 9 6 END
    BATTLE b2 cave v1
    EVENT b2 1 0 JOIN knight party
    EVENT b2 2 0 JOIN bard party
    EVENT b2 3 0 JOIN ogre foes
    EVENT b2 4 1 HIT knight ogre 100 500
    EVENT b2 5 2 END
    BATTLE b3 cave v1
    EVENT b3 1 0 JOIN knight party
    REPORT b1
    AVERAGES cave v1
    QUIT
    EOT
    cat <&3

Each line before `REPORT` gets `OK`. The report then shows that the bard earned 80 of the knight's hit of 180, that she wasted 50 points of healing, and that her second anthem never helped:

    OK 5
    character bard contribution=80 own=0 support=80 dealt=0 friendly_fire=0 healed=30 wasted_healing=50 casts=3 never_helped=1 taken=0 self_defense=0 protection=0 rescues=0
    character knight contribution=100 own=100 support=0 dealt=180 friendly_fire=0 healed=0 wasted_healing=0 casts=0 never_helped=0 taken=0 self_defense=0 protection=0 rescues=0
    character ogre contribution=0 own=0 support=0 dealt=0 friendly_fire=0 healed=0 wasted_healing=0 casts=0 never_helped=0 taken=180 self_defense=0 protection=0 rescues=0
    effect bard anthem credit=55 casts=2 never_helped=1 prevented=0
    effect bard crack credit=25 casts=1 never_helped=0 prevented=0

The averages give the same figures as means of the two whole battles, and say why the third was left out:

    OK 7
    battles counted=2 left_out=1
    character bard battles=2 contribution=40.00 own=0.00 support=40.00 dealt=0.00 friendly_fire=0.00 healed=15.00 wasted_healing=25.00 casts=1.50 never_helped=0.50 taken=0.00 self_defense=0.00 protection=0.00 rescues=0.00
    character knight battles=2 contribution=100.00 own=100.00 support=0.00 dealt=140.00 friendly_fire=0.00 healed=0.00 wasted_healing=0.00 casts=0.00 never_helped=0.00 taken=0.00 self_defense=0.00 protection=0.00 rescues=0.00
    character ogre battles=2 contribution=0.00 own=0.00 support=0.00 dealt=0.00 friendly_fire=0.00 healed=0.00 wasted_healing=0.00 casts=0.00 never_helped=0.00 taken=140.00 self_defense=0.00 protection=0.00 rescues=0.00
    effect bard anthem credit=27.50 casts=1.00 never_helped=0.50 prevented=0.00
    effect bard crack credit=12.50 casts=0.50 never_helped=0.00 prevented=0.00
    left_out b3 missing_events

To stop the server, run `kill $!`. The last section of this page says [what's proved and what's only tested](#whats-proved-and-whats-only-tested), and NOTES.md has the finer rules.

## The protocol

A request is one line of UTF-8. The reply is `OK`, or `OK n` and n more lines, or `ERR word explanation`. Replies come in order, so a client needn't wait for one before it sends more, but it has to read them. A write is on disk by the time it gets `OK`, and is always safe to send again. The server closes the connection after `ERR denied`, `unknown`, `encoding` (the line isn't UTF-8), `too_long`, `busy` or `down`, after 30 idle minutes, and if a line takes 30 seconds to arrive. So a build that may be paused should send whole lines.

| Request | Who | What it does |
|-|-|-|
| `AUTH build token`, `AUTH designer token` | | Signs in. This comes first. |
| `BATTLE battle encounter rulebook` | either | Opens one playing of an encounter. Give every battle a new name, such as a UUID. |
| `EVENT battle number tick action` | either | Records an event. They're numbered from 1, and may arrive in any order. |
| `MISSING battle` | either | Lists the ranges of numbers that haven't arrived. |
| `RULE rulebook effect kind …` | designer | Adds or replaces a rule, for past battles too. |
| `RULES rulebook` | designer | Lists the rules. |
| `BATTLES [after]` | designer | Lists 1,000 battles by name. Pass the last name for more. |
| `REPORT battle [first=N]` | designer | Lists the battle's flaws, characters and effects. |
| `EXPLAIN battle number` | designer | Lists one hit's flaws, its credits, and then what each earner's each effect prevented. |
| `AVERAGES encounter rulebook [first=N]` | designer | Gives the report's figures as means per battle, and lists the battles left out. |
| `QUIT` | either | Closes the connection. |

A tick is a time on the game's own clock, which may count milliseconds, frames or turns. These are the actions:

| Action | Meaning |
|-|-|
| `JOIN character team` | A character enters, or changes team. Two slimes need two names. |
| `CAST caster holder effect` | An effect lands on a character. |
| `REMOVE holder effect` | It's dispelled. Don't send this when it expires. |
| `HIT attacker target damage health` | `damage` includes every effect, and `health` is what the target had before. |
| `HEAL healer target amount lacking` | `lacking` is how far the target was from full health. |
| `END` | The battle's last event. |

A name is one word of up to 96 bytes, with no `=`. A battle may have 100,000 events, a rulebook 2,000 rules and a character 1,000 active casts. Amounts go up to 10^12, and ticks to 10^15.

**A battle at the very limits can take several minutes to replay,** with 2,000 effects in each of its hits, long names and groups. Nobody can drop a battle, and `AVERAGES` replays all of its encounter's whole battles each time.

Builds can go on writing during a query, whose answer comes from one moment's battles and rules. An average of seven million characters took about 45 s and 5 GB of memory, and other clients waited 0.3 s at most. Both that memory and that wait grow with the number of different names.

## Rules

`boost 20%` makes the holder deal more damage, and `expose 12.5%` makes it take more, up to 1000% a stack. `guard 25%` makes the holder take less, and `weaken 20%` makes it deal less, from 0.01% to 90% a stack. Every other effect, including a shield that absorbs points, needs the rule `other`, and is left out of reports. A corrected rule changes old reports, so a rebalanced build should name a new rulebook. The first four kinds may have these settings:

| Setting | Meaning | Default |
|-|-|-|
| `stacks=3` | How many casts add up, to at most 100. | 1 |
| `ticks=30` | It expires after this long. | never |
| `hits=1` | It expires after this many hits, dealt for a boost or a weakening, or taken for an exposure or a guard. | never |
| `recast=refresh` | Another cast restarts those counts. With `keep` it leaves them alone, and with `separate` it has its own. | `refresh` |
| `group=attack` | Of a group's boosts on one holder, only the strongest counts, and likewise for each other kind. | none |

**`hits=1` covers only the first target of a sweep,** since each target is a `HIT` of its own. No flaw will show it.

**Every caster's stacks count towards a character's 1,000 active casts,** even past the effect's `stacks`. So twelve allies who keep up one effect of 100 stacks can get the battle left out for `too_many_casts`.

## How credit is shared

With boosts that total B and exposures that total E, a hit is taken to be (1 + B)(1 + E) times its plain damage. The attacker keeps the plain damage, and each effect earns what it adds. Damage that needed both a boost and an exposure is halved between them. Effects that tie for strongest in a group share equally. When more casts are active than can stack, their casters share.

In each hit, each effect and each of its casters gets its exact share rounded up or down, and a whole share is given as it is. The spare points go to those who are owed most. What someone is owed is their exact shares so far in this battle, this hit's included, less the points that they've been given. That's kept for each caster's each effect, across recasts, and for each attacker's plain part. It's kept to 15 places, so the longest battle drops less than a millionth of a point.

**How far a total can be from exact is measured, and not proved.** In 305 random battles, with up to 99,000 events and 60 effects coming and going, a caster's credit for an effect ended at most 1.03 points from exact. In battles built to defeat the rounding, it ended 2 points off with 8 effects, 5 with 20, and 23 with 100 or more, which took all 100,000 events. A figure that adds up several credits, such as `support` or `own`, adds up their errors too. So an effect with five or more casters can end 2 points from an equal one with a single caster.

A character's `contribution` is its `own` part of what it `dealt`, plus its `support` of allies' hits. A cast `never_helped` if it counted in no hit by its caster's team that hurt an enemy. A guard or a weakening has helped once it earns an exact share above zero.

**A charmed character that `JOIN`s the foes gets `contribution` for hitting its old party,** since teams are compared at the moment of the hit.

A battle with any flaw is left out of averages. The flaws are `missing_events`, `disputed` (it was sent two ways, or has an event after its END), `clock_went_back`, `no_rule`, `not_joined` and `too_many_casts`. It counts again once the missing event or rule is supplied.

`EXPLAIN` begins with a `flaw` line for each reason not to trust that hit's credits, once each and in this order:

1. `missing_events`, if an event numbered before the hit is missing.
2. `disputed`, if the battle is.
3. The flaws of the events up to and including the hit, as `REPORT` orders them.
4. `clock_went_back`, if the clock goes back only later.

## How prevented damage is credited

With guards on the target that total G and weakenings on the attacker that total W, each capped at 90%:

    full damage = damage / ((1 - G)(1 - W))
    prevented   = min(full damage, health) - min(damage, health)

So nothing is prevented in a finishing blow. Guards and weakenings divide what was prevented in the ratio G(1 - W/2) to W(1 - G/2). Within each kind, effects and casters share by strength as boosts do, even past the cap. Only a caster on the target's team earns, and only from an enemy's hit. The part of anyone else's effect is nobody's.

**A game whose reductions combine another way will get wrong figures,** and no flaw will show it. For example, if the game multiplies two guards of 50%, a hit of 100 deals 25. The server takes them for 90%, and credits 225 where 75 was prevented.

Shares are rounded as they are for damage. The hit's total is the earners' exact total, rounded down. If that wasn't whole, it's rounded up instead when the next in turn is owed at least half a point. In 800 short random battles, what a caster's effect prevented ended under a point from exact. How that divides between `self_defense` and `protection` can drift, as NOTES.md explains.

| Figure | Meaning |
|-|-|
| `taken` | The health that enemies' hits removed from the character. |
| `self_defense` | What its effects prevented in hits on itself. |
| `protection` | What they prevented in hits on others. |
| `rescues` | The hits on others in which it earned, and which the target survived though the exact full damage would have taken all its health. |
| `prevented` | What one caster's effect prevented. Its `credit` is 0, since that and `contribution` are damage alone. |

Once a rulebook has had a guard or a weakening, a server from before those kinds may refuse to start on the data.

## The opening of a battle

To see how soon a supporter pays off, end `REPORT` or `AVERAGES` with `first=N`, where N is a whole number of ticks from 1 to 10^15. It counts from the tick of the battle's first event. Going by event number, the opening stops just before the first event that's N or more ticks later than that. In the example above, `REPORT b1 first=3` has the first two casts, which haven't helped yet, and `first=4` has the hit too.

The reply has its usual form, with the figures that the battle would have had if it had ended there. Its credits are the sum of the `EXPLAIN`s of its hits.

- A cast that helps only later has `never_helped`.
- A character who first joins later isn't listed, and that battle isn't among its `battles`.
- Later events aren't played, so they can't give the opening a `no_rule`, `not_joined` or `too_many_casts`. An average of openings may therefore count more battles than the full one.
- A battle that's over sooner is taken in full.

**`missing_events`, `disputed` and `clock_went_back` go by the whole battle.** An opening is left out of averages until all of its battle has arrived, up to the END. If the clock goes back anywhere, an opening may have stopped in the wrong place. That flaw comes last if the clock goes back only after the opening.

## What's proved, and what's only tested

The project's brief, SPEC.md, makes three promises.

1. **The credits for a hit add up exactly to the health it removed.** This is proved for every hit between characters who have joined, and so is that no credit is negative.
2. **Equal effects receive equal credit, apart from a rounding point, whichever was cast first.** This is proved for each hit, however many allies cast each effect. It compares two effects of one kind that no enemy has cast too, where both are in one group or neither is in any. The proof starts from the casts that the replay found. It's only tested that the replay finds every active cast, whatever their order, and that equal effects also end a whole battle within a point.
3. **Battles with missing events are left out of averages.** It's proved that a report has `missing_events` just when an event is missing, even with `first=`, and that a report with any flaw changes no average. That relies on the battle's count of its events, which every write is proved to keep right and every report checks again. The loop that takes `AVERAGES` through an encounter's battles is only tested.

These are proved too, again from the casts that the replay found:

- **Who earns.** Only an ally's effect earns, and only in a hit between enemies. It earns nothing after a REMOVE or its holder's knockout, or once its `ticks` or `hits` have run out since anyone last cast it there. An effect is as strong as its rule and its stacks say, and counts unless its group has a stronger one.
- **How much.** What each effect and each caster earns in a hit is less than a point from its formula. What's prevented is never negative, or more than the health that the target had left. Rescues are counted as this page defines them.
- **Rounding.** Spare points go to those who are owed most, as far as keeping each effect within a point allows, and what's unpaid is carried forward. That leaves out ties, an effect's share that's less than 10^-8 over a whole number, and the attacker's turn when an enemy's effect adds to the hit.
- **Reports.** Each hit and heal between characters who have joined counts once, and a hit on an enemy adds exactly its credits to the scores. Every point of a heal is restored or wasted. An opening stops where this page says, and a mean is right to the nearest hundredth.
- **Flaws.** A report or an explanation always has one if an event that it needs is missing, or lacks a rule or a JOIN. It has `disputed` and `clock_went_back` just when those are so. Any other flaw points to an event that's at fault, so a whole, sound battle has none.
- **Stored battles.** No request changes or removes an event, removes or moves a battle, or clears a dispute. A repeat changes nothing, and `MISSING` lists just the numbers that haven't arrived.
- **Builds.** A build's request never reads or sets a rule, and its only query is `MISSING`. But a build that knows another's battle by name can list its gaps, add to it or dispute it.

These are only tested:

- exactly when a cast ends under each `recast`, and what happens at 1,000 active casts
- that a battle's `EXPLAIN`s add up to its `REPORT`, and that no credit drifts
- that correcting an `other` to a guard or a weakening changes no credit for damage or healing
- the counts of `casts` and `never_helped`, who is listed in an opening, and the order of flaws
- that `OK` is sent just for a write that was stored, and that it survives a crash
- that each answer comes from one moment, and that queries and builds don't hold each other up
- signing in, parsing, handing the right battle and rules to the proved functions, which scores make up each figure, and the text of replies

The proofs take the store's word for its tables. They don't show that a request finishes, so it may still panic or get `ERR down`. Overflow is checked at run time, and the largest amounts are tested.

The tests compare the replay with two models that share none of its code. One is a small game that knows each hit's plain damage, and the other is a referee that works out each caster's exact share. `stet prove` checks the proofs, and `stet test --scripts` runs the tests.
