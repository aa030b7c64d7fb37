// Makes an account take turns at work that it can make slow, so that it can't hold others up.
part of access

// In each of its queues. That's few enough to leave others most of a server's 16 connections to the
// database, and to bound the memory and the processor time that it takes.
const turns_per_account = 3

// Runs `read` on one snapshot, as for a long filter. The account's other requests wait without a
// connection.
pub fn User.read_in_turn<R: Owned>(self, read: marks.Snapshot<Tx, R, error.Error>) -> R {
  in_turn("account {@by.caller.id.id}", () => snapshot_for(@by.caller, read))
}

// Runs `read` on one snapshot, and then `work` on what it returned, with no connection. This has a
// queue of its own, so that the account's lookups go on.
pub fn Engineer.work_in_turn<S: Owned, R: Owned>(
  self,
  read: marks.Snapshot<Tx, S, error.Error>,
  work: fn(S) -> R fails error.Error,
) -> R {
  by = http.caller_of_staff(@staff)
  in_turn("work of {by.id.id}", () => work(snapshot_for(by, read)))
}

fn in_turn<R: Owned>(queue: Str, run: fn() -> R fails error.Error) -> R {
  slots.run_when_free(queue, () => turns_per_account, 20s, run)
    else fail error.new(429, code: "busy")
}

fn snapshot_for<R: Owned>(by: SignedIn<Caller>, read: marks.Snapshot<Tx, R, error.Error>) -> R {
  db.snapshot(tx => {
    _ = begin_request(by, edit tx)  // Their token may have ended while they waited.
    read(edit tx)
  })
}
