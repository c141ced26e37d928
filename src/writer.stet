// The task that owns the store. It takes all the requests that are waiting as one batch, so that
// they share their syncs. A compaction gets one step between each batch and the next.

import tasks
import uuid { Uuid }
import server/mailbox { Ticket }
import ./catalog { Summary }
import ./compaction { Compaction, Grant, Report }
import ./layout { ExpiryChange }
import ./store { Failure, Failures, File, Outcome, Store, log_disk_error }

const max_batch_bytes = 8 << 20
const recovery_interval = 500ms

pub type Request =
  | upload(File)
  | delete(Uuid)
  | change(ExpiryChange)
  | list_volumes
  | compact(Grant)

pub type Reply =
  | done
  | changed(Outcome)
  | listed(List<Summary>)
  | compacted(Report)
  | already_compacting
  | failed(Failure)

pub shared port Requests = mailbox.Mailbox<Request, Reply>

type Batch {
  files: List<File> = [],
  content_bytes: Size = 0,
  uploads: List<(Ticket, Uuid)> = [],
  deletions: List<(Ticket, Uuid)> = [],
  changes: List<(Ticket, ExpiryChange)> = [],
  listings: List<Ticket> = [],
  grants: List<(Ticket, Grant)> = [],
}
  claim @uploads.size == @files.size
  claim every at, (_, id) in @uploads { at < @files.size and id == @files[at].header.id }

data Running { caller: Ticket, compaction: Compaction }

// Serves requests until it's canceled.
pub fn run(edit store: Store) {
  // A compaction drops the files that have expired, so its time mustn't be ahead of the clock.
  claim before Compaction.start(_, _, time) { Clock.now returned time }

  var running: Running? = none
  while tasks.yield_now() {
    // While the health check fails, there may be no request to wake this task.
    max_wait = if store.recover() { forever } else { recovery_interval }
    var batch = Batch {}
    if running is none {
      batch.add(tasks.limit_waits(max_wait, () => mailbox.receive(Requests)) else continue)
    }

    while batch.content_bytes < max_batch_bytes { batch.add(Requests.try_receive() else break) }
    write(edit store, edit running, batch)
    for caller in batch.listings { Requests.reply(caller, list_volumes(edit store)) }

    for (caller, grant) in batch.grants {
      if running is none {
        compaction =
          Compaction.start(edit store, grant.budget_bytes, Clock.now(), grant.skip_expiring_by)
        running = Running { caller, compaction }
      } else {
        Requests.reply(caller, :already_compacting)
      }
    }

    if edit running is some(job) and advance(edit job.compaction, edit store) is some(reply) {
      Requests.reply(job.caller, reply)
      running = none
    }
  }

  Requests.close()
}

// Returns the operator's reply, if this step was the compaction's last.
fn advance(edit compaction: Compaction, edit store: Store) -> Reply? {
  claim if result is some(:compacted(report)) {
    report == compaction.report
      and compaction.is_finished()
      and report.bytes_moved <= old compaction.budget
  }

  compaction.step(edit store) catch failure { return :failed(failure) }
  if compaction.is_finished() { :compacted(compaction.report) } else { none }
}

fn Batch.add(edit self, take call: (Ticket, Request)) {
  claim @uploads
    == old @uploads
      + if (old call).1 is :upload(file) { [((old call).0, file.header.id)] } else { [] }
  claim @files == old @files + if (old call).1 is :upload(file) { [file] } else { [] }
  claim @deletions
    == old @deletions + if (old call).1 is :delete(id) { [((old call).0, id)] } else { [] }
  claim @changes
    == old @changes + if (old call).1 is :change(change) { [((old call).0, change)] } else { [] }

  (ticket, request) = take call
  match take request {
    :upload(file) => {
      @uploads.push((ticket, file.header.id))
      @content_bytes += file.content.size
      @files.push(file)
    }
    :delete(id) => @deletions.push((ticket, id))
    :change(change) => @changes.push((ticket, change))
    :list_volumes => @listings.push(ticket)
    :compact(grant) => @grants.push((ticket, grant))
  }
}

// Makes a batch's uploads, deletions and changes of expiry, in that order, and answers them.
fn write(edit store: Store, edit running: Running?, batch: Batch) {
  // Nobody is told that a change is done until the store has made that very change.
  claim before Requests.reply(ticket, reply) {
    reply is not :done
      or (any (caller, id) in batch.uploads { caller == ticket and was_uploaded(id) })
      or (any (caller, id) in batch.deletions { caller == ticket and was_deleted(id) })
  }

  claim before Requests.reply(ticket, reply) {
    if reply is :changed(outcome) {
      any (caller, change) in batch.changes { caller == ticket and had_outcome(change, outcome) }
    }
  }

  if not batch.uploads.is_empty() {
    reply_to(batch.uploads, store.upload(batch.files, Clock.now()))
  }

  if not batch.deletions.is_empty() {
    reply_to(batch.deletions, store.delete_files(Set.of(batch.deletions.map(((_, id)) => id))))
  }

  (changes, now) = (batch.changes.map(((_, change)) => change), Clock.now())
  if edit running is some(job) {
    job.compaction.spare_uploads(batch.files)
    job.compaction.spare_changes(changes, now)
  }

  if not changes.is_empty() {
    for at, outcome in store.change_expiries(changes, now) {
      Requests.reply(batch.changes[at].0, :changed(outcome))
    }
  }
}

fn list_volumes(edit store: Store) -> Reply {
  :listed(store.summaries(Clock.now()) catch e { return :failed(log_disk_error(e)) })
}

fn reply_to(callers: [(Ticket, Uuid)], failures: Failures) {
  for (ticket, id) in callers {
    Requests.reply(ticket, if failures.get(id) is some(why) { :failed(why) } else { :done })
  }
}

spec fn was_uploaded(id: Uuid) -> Bool {
  any Store.upload(_, files, _) returned failures {
    not failures.has(id) and any file in files { file.header.id == id }
  }
}

spec fn was_deleted(id: Uuid) -> Bool {
  any Store.delete_files(_, ids) returned failures { ids.has(id) and not failures.has(id) }
}

spec fn had_outcome(change: ExpiryChange, outcome: Outcome) -> Bool {
  any Store.change_expiries(_, changes, _) returned outcomes {
    any at in 0..changes.size { changes[at] == change and outcomes.get(at) == outcome }
  }
}
