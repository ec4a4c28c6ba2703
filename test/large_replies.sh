#!/bin/bash
# Has designers ask for every kind of large reply at once. Each line has to arrive, and meanwhile
# each of another client's small requests has to be answered within a second.
# The largest is an average of $1 battles (10 by default), each with 99,999 characters of its own.
source "$(dirname "$0")/helpers.bash"
battles=${1:-10}

# Sends the request $1, and fails unless the line $2 comes back within a second.
expect_at_once() {
  echo "$1" >&3
  read -r -t 1 reply <&3 || { echo "$1 waited over a second"; exit 1; }
  [ "$reply" = "$2" ] || { echo "$1 gave $reply"; exit 1; }
}

ask_until_answered() {
  connect
  for ((round = 1; round <= 30000; round++)); do
    [ ! -e answered ] || return 0
    expect_at_once 'AUTH build test-token-of-a-build' OK
    expect_at_once "BATTLE small-$round lake v1" OK
    expect_at_once "EVENT small-$round 1 0 END" OK
    expect_at_once "MISSING small-$round" 'OK 0'
    expect_at_once 'AUTH designer test-token-of-a-designer' OK
    expect_at_once "REPORT small-$round" 'OK 0'
    sleep 0.02
  done
}

# Sends the request $1, and fails unless the reply has $2 lines, of which the first begins with $3.
expect_listing() (
  connect
  printf 'AUTH designer test-token-of-a-designer\n%s\nQUIT\n' "$1" >&3
  { read -r -t 600 _ && read -r -t 600 heading && read -r -t 600 first; } <&3 || { echo "$1 got no reply"; exit 1; }
  lines=$((1 + $(timeout 600 wc -l <&3)))
  [[ "$heading, $lines, $first" == "OK $2, $2, $3"* ]] || { echo "$1 gave $heading, $lines, $first"; exit 1; }
)

start_server
expect_reply 'RULE v1 song boost 50%' OK
for i in $(seq "$battles"); do battle_lines "horde-$i" cave 100000 '' '0 JOIN @ foes' | send_all build; done
battle_lines 'choir-1 choir-2' hall 100000 '' '0 JOIN @ foes,0 CAST @ @ song' | send_all build
battle_lines ghosts tomb 100000 '' '0 HIT @ @ 1 1' | send_all build
battle_lines halved tomb 100000 '' '0 JOIN @ foes' | awk 'NR % 2' | send_all build

ask_until_answered &
other=$!
designers=()
ask() {
  expect_listing "$@" &
  designers+=($!)
}

ask 'AVERAGES cave v1' $((battles * 99999 + 1)) "battles counted=$battles left_out=0"
ask 'AVERAGES hall v1 first=1' 199999 'battles counted=2 left_out=0'
ask 'REPORT horde-1' 99999 'character slime#0-horde-1 '
ask 'REPORT ghosts' 99999 'flaw not_joined slime#0-ghosts'
ask 'MISSING halved' 50000 'missing 1 1'
for designer in "${designers[@]}"; do wait "$designer"; done
touch answered
wait "$other"
stop_server
