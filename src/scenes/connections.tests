// Checks how lines are read and answered, and when a connection closes.
import server/scenarios { checkpoint, send_sigterm, write_bytes }
import ./clients { auth_line, send, with_server }

with scenarios

test "a line that isn't a command closes the connection, and the lines after it aren't run" {
  with_server(() => {
    reply = write_bytes("designer", "{auth_line("designer")}HELLO\nRULE v1 sleep other\n", 1s)
    expect reply.bytes() == "OK\nERR unknown there is no such command\n"
    expect reply.is_closed()
    expect send("later", "RULES v1") == "OK 0"
  })
}

test "an empty line isn't a command" {
  with_server(() => {
    reply = write_bytes("designer", "{auth_line("designer")}\n", 1s)
    expect reply.bytes() == "OK\nERR unknown there is no such command\n"
    expect reply.is_closed()
  })
}

test "QUIT before signing in closes the connection with no reply" {
  with_server(() => {
    reply = write_bytes("stranger", "QUIT\n", 1s)
    expect reply.bytes().is_empty() and reply.is_closed()
  })
}

test "a name in Shift JIS is told that it isn't UTF-8, and closes the connection" {
  knight: List<u8> = [0x8B, 0x52, 0x8E, 0x6D]
  lines = concat(["EVENT b1 1 0 JOIN ", knight, " party\nEVENT b1 2 0 END\n"])
  with_server(() => {
    expect write_bytes("stranger", lines, 1s).bytes().starts_with("ERR denied")

    reply = write_bytes("build", concat(["{auth_line("build")}BATTLE b1 cave v1\n", lines]), 1s)
    expect reply.bytes() == "OK\nOK\nERR encoding the line is not UTF-8\n"
    expect reply.is_closed()
    expect send("build-2", "MISSING b1") == "OK 1\nmissing 1 end"
    expect send("build-2", "EVENT b1 1 0 JOIN 騎士 party") == "OK"
  })
}

test "a line that's too long is refused" {
  with_server(() => {
    expect send("designer", "x".repeat(1_025)) == "ERR too_long a line may have 1024 bytes"
  })
}

test "a shutdown doesn't wait for an idle client" {
  with_server(() => {
    expect send("designer", "RULES v1") == "OK 0"
    since = checkpoint()
    send_sigterm()
    expect since.exit_codes() == [0]
    expect checkpoint().at - since.at < 1000
  })
}

test "lines that arrive together are answered in order, and a bad one doesn't stop the rest" {
  with_server(() => {
    lines = [
      "BATTLE b1 cave v1",
      "EVENT b2 1 0 END",
      "EVENT b1 1 0 JOIN knight party",
      "RULE v1 sleep other",
      "EVENT b1 3 0 END",
      "EVENT b1 2 0 JOIN bard",
      "EVENT b1 3 0 END",
      "MISSING b1",
      "EVENT b1 2 0 JOIN bard party",
    ]
    expect send("build", lines.join(each("\n", "\r\n"))) == """
      OK
      ERR not_found there is no such battle
      OK
      ERR forbidden only a designer may do that
      OK
      ERR args the command has the wrong arguments
      OK
      OK 1
      missing 2 2
      OK
      """
  })
}
