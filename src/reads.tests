// Checks that a read outlasts the version of the state that it began on. `fail_reads` gives the
// same error as a version that the store has given up.
import error
import system { FakeDisk }
import tasks
import server/rules
import server/saved_state
import server/saved_state_disk
import ./state { database, read_latest }

with Fs, Disk, FileInfo, FileControl = FakeDisk.new()

// Until there's a rule, this reads a row whose key has "lost" in it.
fn count_rules() -> Int {
  read_latest(state => {
    if state.rulebook("v1").rules.is_empty() { _ = state.battle("lost") }
    state.rulebook("v1").rules.size
  })
}

test "a read that the store ends starts again on the latest state, however often" {
  delay = each(1ms, 5s, 10m)
  var opened = saved_state_disk.open_in(database, "data")
  opened.fail_reads("lost")
  with saved_state.Store = edit opened {
    (count, _) = tasks.all(
      () => count_rules(),
      () => {
        _ = tasks.sleep(delay)
        database.change(rules.no_caller(), (state, _) => state.set_rule("v1", "doom", :other))
      },
    )
    expect count == 1
  }
}

test "a read stops trying once it's canceled" {
  var opened = saved_state_disk.open_in(database, "data")
  opened.fail_reads("lost")
  with saved_state.Store = edit opened {
    expect tasks.limit_waits(1m, () => count_rules()) fails error.Error { status: 503, .. }
  }
}
