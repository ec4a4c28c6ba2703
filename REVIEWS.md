# Reviews

## 2027-01-08, at c258c74

One bug. No wrong figure or lost event turned up.

### Bug: a long AVERAGES can fail with `ERR down` while battles arrive, or just after

**Input.** On a new server, set 200 rules in rulebook `v`, half boosts and half exposures, none expiring. Store 10 whole battles of encounter `E`, named by random UUIDs. Each has 100,000 events: three JOINs, an ally's cast of each boost on the attacker and each exposure on the target, hits, and END. Have one build stream 200-event battles of another encounter, also named by UUIDs, at about 15,000 events a second. As it starts, send `AVERAGES E v`.

**Right answer.** `OK 204` and `battles counted=10 left_out=0`, as the same request gave in about 36 s just before the stream began. The battles are within the limits, nothing is down, and reading averages while builds stream is what the server is for. README.md warns only that a replay can be slow.

**What it did.** In four runs of four, it worked for 14 to 21 s and then answered `ERR down the request was not finished, so send it again later`. The log has `can't finish a request: saved rows weren't read in time (a read can take 60 s at most)`.

It also failed with no other client, when asked right after the encounter was uploaded: after 26 s with 50 such battles of only 20 effects, and after 77 s with 3 battles of 2,000. Asking again worked in the three runs where I tried it. It didn't fail in 10 tries on 2,000 battles of 5,000 events, or in 5 tries with only a trickle of writes.

### For the owner to decide

README.md or NOTES.md describes each of these, and I saw each happen.

- **One wrong tick can halve an average of openings, with no flaw.** Two battles have JOINs at tick 0 and hits of 100 at 1, 2 and 3, but one sends its first hit's tick as 999. AVERAGES leaves that one out for `clock_went_back`, and gives `dealt=300.00`. With `first=10` it counts as an opening with no hits, which gives `left_out=0` and `dealt=150.00`.
- **A battle with no END is left out of an average of openings,** even if its opening is complete. So a build that crashes in a boss's last phase gives no openings. This is NOTES.md's open question.
- **Guards that the game multiplies are overcredited, with no flaw.** Two of 50% and a hit of 25 are credited 225, where 75 was prevented.
- **A knockout always ends the target's effects.** If the game revives a knight with the bard's song still on, his next hit of 150 is all his own, and the song has `never_helped=1`. The build has to send the CAST again.
- **Healing an enemy counts as `healed`.** A confused bard who restores 40 to the ogre has `healed=40 wasted_healing=0`.

### What I tried

All of it was over TCP, against the built server.

- 1,000 random battles, sent shuffled and with repeats, against a separate model in exact fractions. It checked each EXPLAIN to within a point, and REPORT and AVERAGES in full and for four openings. All agreed, and no caster's total for an effect was ever a point from exact. So did 24 battles with 1,000 casts on each side and amounts up to 10^12.
- Odd values of `first=`, percentages and Japanese names, CRLF, the longest line, and a line cut short by a hang-up. A stranger and a build were refused the designers' commands.
- Eight builds sending one battle at once, with `kill -9` and a restart. A second server on the same folder was refused, and a link to the folder worked. With any one data file cut in half, the server gave the same averages or refused to start.
- 99,999 characters, 50,000 gaps, 20,000 battles in one encounter, and a battle at the limits, which took 38 s. Twelve replays of that size at once held up no small request.

## 2027-01-08, second review, at d4a6c97

One more bug, which takes a very large encounter. No wrong figure or lost event turned up. The code hasn't changed since the review above, so its bug is still open.

### Bug: AVERAGES over very many characters holds up other clients, and at worst never answers

**Input.** A build names each enemy by its instance, so that no name comes twice. Set `RULE v song boost 50%`, and store 60,000 whole battles of encounter `E`. In each, the knight and the bard join, the bard casts song on the knight, 100 enemies named `slime#N` each join and take a hit, and END follows. Wait 20 s and send `AVERAGES E v`, while a build asks `MISSING` of one battle on another connection.

A quicker way is 70 battles, each with 99,999 JOINs of new names and an END.

**Right answer.** `OK 6000004`, `battles counted=60000 left_out=0` and the rest, with the build answered at once. Each battle has just 204 events, no limit is stated for an encounter, and README.md says that "other clients aren't held up meanwhile".

**What it did.** In three tries of three, it closed the designer's connection after 28 to 35 s with no reply, not even an `ERR`. The build's request, which usually takes 1 ms, waited 10.5 s. The log has `task stopped: it used its 10000 ms of processor time without waiting or yielding`. The quicker input did the same, to a build's writes too, and again after a restart. Nobody can drop a battle, so the encounter can't be made smaller.

Smaller encounters get their reply, but the build still waited 1.5 s with 10,000 battles, and 5 s with 30,000. When the 70 battles all used the same names, the reply came in 12 s and the build waited 0.2 s at most.

### For the owner to decide

README.md or NOTES.md gives the rule behind each of these, and I saw each happen.

- **A raid that stacks one effect is left out of averages.** Twelve allies each cast `expose 1% stacks=100` on the ogre 84 times. The game holds 100 stacks, but the server keeps up to 100 for each caster. So the battle has `too_many_casts ogre`.
- **A boost for one attack covers only the first target of a sweep.** Under `boost 100% hits=1`, the knight hits two enemies for 200 each in one tick. The bard gets 100, where a game that boosts the whole attack owes her 200. There's no flaw.
- **A charmed character's hits on its own party count as `contribution`.** The knight hits the ogre for 100, joins the foes, hits the bard for 300 and rejoins. He has `contribution=400 friendly_fire=0`.
- **An enemy's needless cast halves a supporter's credit.** The bard casts `boost 50%` on the knight, and then the ogre casts the same. A hit of 150 gives the bard 25 and not 50.
- **Team names that look alike are different teams.** If the bard's `パーティ` has a combining mark and the knight's doesn't, she has `support=0 never_helped=1`, with no flaw. No reply shows the teams.
- **EXPLAIN doesn't warn of a missing event.** Until the bard's CAST arrives, a hit of 150 gives just `attacker credit=150`.
- **"About a minute" is for short names and no groups.** A battle at the limits took 96 s here. With Japanese names of about 94 bytes, and a group for each effect, it took 215 s.

### What I tried

All of it was over TCP, against the built server.

- SIGTERM, SIGINT and SIGHUP while six builds streamed, writes that failed part way and then worked again, and the data folder removed, moved and replaced while in use. Nothing got `OK` that wasn't saved.
- 74 single flipped bits in the data files. Each gave the same averages, `ERR down` or a refusal to start.
- 600 battles stored by the server from before guards. Today's gave the same rules and figures, and took a correction to `guard`. The old one then refused to start, as README.md warns.
- 2,378 battles with odd names, including prefixes of each other, U+10FFFF and the protocol's own words. BATTLES listed each once, and REPORT and AVERAGES kept them apart.
- Builds that pause for up to 15 minutes, close their sending side, or send 100,000 events before they read. One that hangs up without reading leaves a gap, which MISSING lists. A blank line or a Shift JIS name gets `ERR unknown`.
- One correction sent at once to 1,000 rulebooks, and to 365 full ones. A build that streamed beside eight replays at the limits never waited 0.2 s for a battle.
