# What the scripts share. The test runner sets PROGRAM and PORT.
set -e
trap 'kill "$server" 2> /dev/null || true' EXIT

export BUILD_TOKENS=nightly:test-token-of-a-build DESIGNER_TOKENS=aiko:test-token-of-a-designer
reply_timeout=120

connect() { exec 3<> "/dev/tcp/127.0.0.1/$PORT"; }

start_server() {
  "$PROGRAM" --listen "127.0.0.1:$PORT" &
  server=$!
  for _ in $(seq 300); do
    (connect) 2> /dev/null && return
    sleep 0.1
  done
  echo "the server didn't start"
  exit 1
}

stop_server() {
  kill "$server"
  wait "$server" || { echo "the server didn't exit cleanly on SIGTERM"; exit 1; }
}

# Sends the request $1 as a designer, and fails unless the reply contains $2.
expect_reply() (
  connect
  printf 'AUTH designer test-token-of-a-designer\n%s\nQUIT\n' "$1" >&3
  reply=$(timeout "$reply_timeout" tail -n +2 <&3)
  [[ $reply == *"$2"* ]] || { echo "$1 gave $reply"; exit 1; }
)

# Sends the lines of its input in the role $1, and fails unless they all get OK.
send_all() (
  file=$(mktemp -p .)
  { echo "AUTH $1 test-token-of-a-$1"; cat; } > "$file"
  lines=$(wc -l < "$file")
  connect
  cat "$file" >&3 &
  [ "$(timeout 120 head -n "$lines" <&3 | grep -cx OK)" = "$lines" ] || { echo "a line was refused"; exit 1; }
  rm "$file"
)
