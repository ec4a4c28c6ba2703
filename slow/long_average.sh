#!/bin/bash
# Asks for an average of 10 slow battles, while a build streams short ones. The first request has to
# get its answer, though the store compacts its files meanwhile, about a minute after it starts.
source "$(dirname "$0")/../test/helpers.bash"
reply_timeout=600

# Prints $1 battles of encounter $2, with names that are scattered by the seed $3. Each has $4
# events, with $5 boosts and as many exposures in every hit.
battle_lines() {
  awk -v battles="$1" -v encounter="$2" -v seed="$3" -v count="$4" -v effects="$5" 'BEGIN {
    srand(seed)
    for (b = 1; b <= battles; b++) {
      name = sprintf("%06x-%s-%d-%020d", rand() * 2 ^ 24, encounter, seed, b)
      n = 0
      print "BATTLE", name, encounter, "v1"
      print "EVENT", name, ++n, "0 JOIN knight party"
      print "EVENT", name, ++n, "0 JOIN bard party"
      print "EVENT", name, ++n, "0 JOIN ogre foes"
      for (i = 1; i <= effects; i++) {
        print "EVENT", name, ++n, "0 CAST bard knight song" i
        print "EVENT", name, ++n, "0 CAST bard ogre crack" i
      }
      while (++n < count) print "EVENT", name, n, "1 HIT knight ogre 1000 5000"
      print "EVENT", name, count, "2 END"
    }
  }'
}

stream_until_answered() {
  for ((round = 1; round <= 2000; round++)); do
    [ ! -e answered ] || return 0
    battle_lines 100 lake $round 200 0 | send_all build
  done
}

start_server
printf 'RULE v1 song%d boost 1%%\n' $(seq 100) | send_all designer
printf 'RULE v1 crack%d expose 1%%\n' $(seq 100) | send_all designer
battle_lines 10 cave 0 100000 100 | send_all build

stream_until_answered &
build=$!
expect_reply 'AVERAGES cave v1' $'OK 204\nbattles counted=10 left_out=0'
touch answered
wait "$build"
stop_server
