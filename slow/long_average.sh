#!/bin/bash
# Asks for an average of 10 slow battles, while a build streams short ones. The first request has to
# get its answer, though the store compacts its files meanwhile, about a minute after it starts.
source "$(dirname "$0")/../test/helpers.bash"
reply_timeout=600

# Sends $1 battles of encounter $2, with names that are scattered by the seed $3. Each has $4
# events, and the casts in $5 come before its hits.
stream() {
  names=$(awk -v count="$1" -v encounter="$2" -v seed="$3" 'BEGIN {
    srand(seed)
    for (b = 1; b <= count; b++) printf "%06x-%s-%d-%020d ", rand() * 2 ^ 24, encounter, seed, b
  }')
  battle_lines "$names" "$2" "$4" "$usual_joins$5" '1 HIT knight ogre 1000 5000' | send_all build
}

stream_until_answered() {
  for ((round = 1; round <= 2000; round++)); do
    [ ! -e answered ] || return 0
    stream 100 lake $round 200
  done
}

start_server
printf 'RULE v1 song%d boost 1%%\n' $(seq 100) | send_all designer
printf 'RULE v1 crack%d expose 1%%\n' $(seq 100) | send_all designer
casts=$(for i in $(seq 100); do printf ',0 CAST bard knight song%d,0 CAST bard ogre crack%d' $i $i; done)
stream 10 cave 0 100000 "$casts"

stream_until_answered &
build=$!
expect_reply 'AVERAGES cave v1' $'OK 204\nbattles counted=10 left_out=0'
touch answered
wait "$build"
stop_server
