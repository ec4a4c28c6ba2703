#!/bin/bash
# Asks for an average of $1 battles (10 by default), each with 99,999 characters of its own. Every
# line has to arrive, and meanwhile each small request has to be answered within a second.
source "$(dirname "$0")/helpers.bash"
battles=${1:-10}

battle_lines() {
  awk -v name="$1" 'BEGIN {
    print "BATTLE", name, "cave v1"
    for (n = 1; n < 100000; n++) print "EVENT", name, n, "0 JOIN slime#" n "-" name, "foes"
    print "EVENT", name, "100000 0 END"
  }'
}

ask_until_answered() {
  connect
  until [ -e answered ]; do
    for request in 'AUTH build test-token-of-a-build' 'MISSING small'; do
      echo "$request" >&3
      read -r -t 1 reply <&3 && [[ $reply == OK* ]] || { echo "a build waited over a second"; exit 1; }
    done
    sleep 0.02
  done
}

# Prints the reply's first two lines, and then how many characters follow in the order of their names.
summarize_average() (
  connect
  printf 'AUTH designer test-token-of-a-designer\nAVERAGES cave v1\nQUIT\n' >&3
  LC_ALL=C timeout 600 awk '
    NR == 2 || NR == 3
    $1 == "character" && $2 > last && $NF == "rescues=0.00" { last = $2; characters++ }
    END { print characters }' <&3
)

start_server
printf 'BATTLE small lake v1\nEVENT small 1 0 END\n' | send_all build
for i in $(seq "$battles"); do battle_lines "b$i" | send_all build; done

ask_until_answered &
build=$!
summary=$(summarize_average)
touch answered
wait "$build"

characters=$((battles * 99999))
expected="OK $((characters + 1))"$'\n'"battles counted=$battles left_out=0"$'\n'$characters
[ "$summary" = "$expected" ] || { echo "AVERAGES gave $summary"; exit 1; }
stop_server
