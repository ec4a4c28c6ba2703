# Reviews

## 2027-01-08, at c258c74

One bug. No wrong figure or lost event turned up.

### Bug: a long AVERAGES can fail with `ERR down` while battles arrive, or just after

**Input.** On a new server, set 200 rules in rulebook `v`, half boosts and half exposures, none expiring. Store 10 whole battles of encounter `E`, named by random UUIDs. Each has 100,000 events: three JOINs, an ally's cast of each boost on the attacker and each exposure on the target, hits, and END. Have one build stream 200-event battles of another encounter, also named by UUIDs, at about 15,000 events a second. As it starts, send `AVERAGES E v`.

**Right answer.** `OK 204` and `battles counted=10 left_out=0`, as the same request gave in about 36 s just before the stream began. The battles are within the limits, nothing is down, and reading averages while builds stream is what the server is for. README.md warns only that a replay can be slow.

**What it did.** In four runs of four, it worked for 14 to 21 s and then answered `ERR down the request was not finished, so send it again later`. The log has `can't finish a request: saved rows weren't read in time (a read can take 60 s at most)`.

It also failed with no other client, when asked right after the encounter was uploaded: after 26 s with 50 such battles of only 20 effects, and after 77 s with 3 battles of 2,000. Asking again worked in the three runs where I tried it. It didn't fail in 10 tries on 2,000 battles of 5,000 events, or in 5 tries with only a trickle of writes.

### For the owner to decide

README.md or NOTES.md describes each of these, and I saw each happen.

- **One wrong tick can halve an average of openings, with no flaw.** Two battles have JOINs at tick 0 and hits of 100 at 1, 2 and 3, but one sends its first hit's tick as 999. AVERAGES leaves that one out for `clock_went_back`, and gives `dealt=300.00`. With `first=10` it counts as an opening with no hits, which gives `left_out=0` and `dealt=150.00`.
- **A battle with no END is left out of an average of openings,** even if its opening is complete. So a build that crashes in a boss's last phase gives no openings. This is NOTES.md's open question.
- **Guards that the game multiplies are overcredited, with no flaw.** Two of 50% and a hit of 25 are credited 225, where 75 was prevented.
- **A knockout always ends the target's effects.** If the game revives a knight with the bard's song still on, his next hit of 150 is all his own, and the song has `never_helped=1`. The build has to send the CAST again.
- **Healing an enemy counts as `healed`.** A confused bard who restores 40 to the ogre has `healed=40 wasted_healing=0`.

### What I tried

All of it was over TCP, against the built server.

- 1,000 random battles, sent shuffled and with repeats, against a separate model in exact fractions. It checked each EXPLAIN to within a point, and REPORT and AVERAGES in full and for four openings. All agreed, and no caster's total for an effect was ever a point from exact. So did 24 battles with 1,000 casts on each side and amounts up to 10^12.
- Odd values of `first=`, percentages and Japanese names, CRLF, the longest line, and a line cut short by a hang-up. A stranger and a build were refused the designers' commands.
- Eight builds sending one battle at once, with `kill -9` and a restart. A second server on the same folder was refused, and a link to the folder worked. With any one data file cut in half, the server gave the same averages or refused to start.
- 99,999 characters, 50,000 gaps, 20,000 battles in one encounter, and a battle at the limits, which took 38 s. Twelve replays of that size at once held up no small request.
