# What the scripts share. The test runner sets PROGRAM and PORT.
set -e
trap 'kill "$server" 2> /dev/null || true' EXIT

export BUILD_TOKENS=nightly:test-token-of-a-build DESIGNER_TOKENS=aiko:test-token-of-a-designer
reply_timeout=120

connect() { exec 3<> "/dev/tcp/127.0.0.1/$PORT"; }

start_server() {
  "$PROGRAM" --listen "127.0.0.1:$PORT" &
  server=$!
  for _ in $(seq 300); do
    (connect) 2> /dev/null && return
    sleep 0.1
  done
  echo "the server didn't start"
  exit 1
}

stop_server() {
  kill "$server"
  wait "$server" || { echo "the server didn't exit cleanly on SIGTERM"; exit 1; }
}

# Sends the request $1 as a designer, and fails unless the reply contains $2.
expect_reply() (
  connect
  printf 'AUTH designer test-token-of-a-designer\n%s\nQUIT\n' "$1" >&3
  reply=$(timeout "$reply_timeout" tail -n +2 <&3)
  [[ $reply == *"$2"* ]] || { echo "$1 gave $reply"; exit 1; }
)

# Sends the lines of its input in the role $1, and fails unless they all get OK.
send_all() (
  file=$(mktemp -p .)
  { echo "AUTH $1 test-token-of-a-$1"; cat; } > "$file"
  lines=$(wc -l < "$file")
  connect
  cat "$file" >&3 &
  [ "$(timeout 120 head -n "$lines" <&3 | grep -cx OK)" = "$lines" ] || { echo "a line was refused"; exit 1; }
  rm "$file"
)

# Prints a battle for each name in $1, of encounter $2 and with $3 events. It begins with the events
# in $4, takes those in $5 in turn, and ends at the last tick that there is. Each event begins with
# its tick, and they have commas between them. In $5, a % is the event's number, and an @ is a new
# character each time around.
battle_lines() {
  awk -v names="$1" -v encounter="$2" -v count="$3" -v first="$4" -v repeated="$5" '
    function fill(text, mark, value,   at) {
      while (at = index(text, mark)) text = substr(text, 1, at - 1) value substr(text, at + 1)
      return text
    }

    BEGIN {
      battles = split(names, name, " ")
      firsts = split(first, first_event, ",")
      turns = split(repeated, repeated_event, ",")
      for (b = 1; b <= battles; b++) {
        print "BATTLE", name[b], encounter, "v1"
        for (n = 1; n <= firsts; n++) print "EVENT", name[b], n, first_event[n]
        for (i = 0; n < count; i++) {
          event = fill(repeated_event[1 + i % turns], "%", n)
          print "EVENT", name[b], n++, fill(event, "@", "slime#" int(i / turns) "-" name[b])
        }
        print "EVENT", name[b], count, "1000000000000000 END"
      }
    }'
}

usual_joins='0 JOIN knight party,0 JOIN bard party,0 JOIN ogre foes'
