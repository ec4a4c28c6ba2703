// Handles one connection. A write gets its reply only once it's on disk.
import error
import net
import tasks
import server/listener
import server/rules
import ./access { Role, Tokens }
import ./listing { Listing }
import ./protocol { Request, Write }
import ./queries
import ./rejection { Rejection }
import ./state { database, State }

const max_line_size = 1_024
const max_writes_per_change = 1_000

pub const options: listener.Options = listener.Options {
  request_read_timeout: 30s,
  shutdown_timeout: 4s,
  files_per_connection: 0,
  memory_per_connection: max_writes_per_change * max_line_size,
}

pub fn handle_connection(edit connection: listener.Connection, tokens: Tokens) {
  var signed_in: Role? = none
  loop {
    connection.mark_idle()
    line = connection.read_line(max_line_size)
    if line == "QUIT" { return }
    if line.starts_with("AUTH ") {
      new_role =
        tokens.sign_in(connection.socket, line) else return connection.send(refusal(:denied))
      signed_in = new_role
      connection.idle_timeout = 30m  // A tester may pause the game in the middle of a battle.
      connection.send("OK\n")
      continue
    }

    role = signed_in else return connection.send(refusal(:denied))
    respond(edit connection, role, line) catch e {
      match e {
        // The client may be speaking another protocol, so its later lines mustn't run.
        Rejection(reason) if reason is :unknown | :encoding =>
          return connection.send(refusal(reason))
        Rejection(reason) => connection.send(refusal(reason))
        listener.EndReason(reason) => fail reason
        error.Error(failure) => {
          Log.line("can't finish a request: {failure}")
          return connection.send("ERR down the request was not finished, so send it again later\n")
        }
      }
    }
  }
}

fn respond(edit connection: listener.Connection, role: Role, line: [u8]) {
  // Nothing that a build sends reads a rule, sets one, lists the battles or replays one.
  claim before State.rulebook(_, _) { role is :designer }
  claim before State.set_rule(_, _, _, _) { role is :designer }
  claim before queries.run(query) { role is :designer or query is :missing(_) }

  // Nor does it load a whole battle, which can take tens of megabytes for a request of one line.
  claim before State.events_of(_, _) { role is :designer }

  match permitted_request(role, line) {
    :write(first) => {
      writes = gather_writes(edit connection, role, first)
      replies =
        database.change(rules.no_caller(), (state, _) => reply_to_writes(edit state, writes))
      connection.send(replies)
    }
    :query(query) => send_listing(edit connection, queries.run(query))
  }
}

fn permitted_request(role: Role, line: [u8]) -> Request {
  request = protocol.parse(line)
  if not role.may(request) { fail Rejection.forbidden }
  request
}

// Takes the writes that have already arrived behind `first`, so that a stream doesn't wait for the
// disk at each line. It stops before any other line, which keeps the replies in order.
fn gather_writes(edit connection: listener.Connection, role: Role, first: Write) -> List<Write> {
  proved require role is :designer or first is not :rule(..)
  claim if succeeds {
    role is :designer or every write in result { write is not :rule(..) }
  }

  var writes: List<Write> = [first]
  while writes.size < max_writes_per_change {
    size = connection.buffered().find('\n') else break
    if size > max_line_size { break }
    request = permitted_request(role, connection.buffered()[..size]) catch _ { break }
    :write(write) = request else break
    writes.push(write)
    connection.skip(size + 1)
  }

  writes
}

// A rejection isn't rolled back, because a conflict has to leave its battle disputed.
fn reply_to_writes(edit state: State, writes: [Write]) -> Text {
  var replies = ""
  for write in writes {
    invariant state.keeps_events(old state) and state.keeps_battles(old state)

    apply(edit state, write) catch reason {
      replies.add(refusal(reason))
      continue
    }

    replies.add("OK\n")
  }

  replies
}

fn apply(edit state: State, write: Write) {
  match write {
    :rule(book, effect, rule) => state.set_rule(book, effect, rule)
    :battle(name, encounter, book) => state.open_battle(name, encounter, book)
    :event(battle, event) => state.record(battle, event)
  }
}

// A client that reads quickly never makes `send` wait, so this lets the others in between pieces.
fn send_listing(edit connection: listener.Connection, take reply: Listing) {
  for at, piece in take reply.into_pieces() {
    if at > 0 and not tasks.yield_now() { fail listener.EndReason.aborted }
    connection.send(piece.value)
  }
}

fn refusal(reason: Rejection) -> Text { "ERR {reason.name} {reason.explanation}\n" }

pub fn send_goodbye(socket: net.Conn, reason: listener.EndReason) {
  match reason {
    :full => _ = Net.write(socket, "ERR busy the server is full, so connect again later\n")
    :too_long => _ = Net.write(socket, "ERR too_long a line may have {max_line_size} bytes\n")
    :draining | :idle | :stopped(_) | :closed | :aborted => {}
  }
}
