#!/bin/bash
# Streams the longest battle with the largest amounts into the built server, beside 50 other builds.
# Then kills the server, and checks that its figures are whole after a restart.
source "$(dirname "$0")/helpers.bash"

# Sends battle $1 of encounter $2, with $3 events. Each hit deals $4, and a song has doubled it,
# unless $5 gives another cast.
stream() {
  battle_lines "$1" "$2" "$3" "$usual_joins,0 CAST ${5:-bard knight song}" \
    "% HIT knight ogre $4 1000000000000" | send_all build
}

start_server
expect_reply 'RULE v1 song boost 100%' OK
expect_reply 'RULE v1 ward guard 70%' OK

builds=()
for i in $(seq 50); do
  stream "short-$i" cave 1005 20 &
  builds+=($!)
done
stream longest tower 100000 1000000000000
stream guarded keep 100000 299999999999 'ogre ogre ward'
for build in "${builds[@]}"; do wait "$build"; done

kill -9 "$server"
wait "$server" 2> /dev/null || true
start_server

expect_reply 'REPORT longest' 'effect bard song credit=49997500000000000 '
expect_reply 'EXPLAIN longest 99999' 'effect bard song credit=500000000000'
expect_reply 'MISSING longest' 'OK 0'
expect_reply 'AVERAGES tower v1' 'effect bard song credit=49997500000000000.00 '
expect_reply 'AVERAGES cave v1' 'character bard battles=50 contribution=10000.00 '

# The ward saves 7/3 of each of 99,995 hits.
expect_reply 'REPORT guarded' 'taken=29998499999900005 self_defense=69996499999766678 '
expect_reply 'EXPLAIN guarded 99999' 'prevented ogre ward amount=699999999997'
expect_reply 'AVERAGES keep v1' 'prevented=69996499999766678.00'

# An opening of 50,005 ticks has 50,000 hits, and the longest has everything but the END.
expect_reply 'REPORT longest first=50005' 'effect bard song credit=25000000000000000 '
expect_reply 'AVERAGES keep v1 first=1000000000000000' 'prevented=69996499999766678.00'
expect_reply 'AVERAGES cave v1 first=105' 'character bard battles=50 contribution=1000.00 '

stop_server
