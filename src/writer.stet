// The task that owns the store. It takes all the requests that are waiting as one batch, so that
// they share their syncs.

import uuid { Uuid }
import server/mailbox { Ticket }
import ./grouping
import ./store { Failure, Failures, File, Store }

const max_batch_bytes = 8 << 20

pub type Request = upload(File) | delete(Uuid)
pub type Reply = done | failed(Failure)

pub shared port Requests = mailbox.Mailbox<Request, Reply>

data Batch {
  files: List<File> = [],
  content_bytes: Size = 0,
  uploads: List<(Ticket, Uuid)> = [],
  deletions: List<(Ticket, Uuid)> = [],
}

// Serves requests until it's canceled.
pub fn run(edit store: Store) {
  while mailbox.receive(Requests) is some(first) { write(edit store, gather(first)) }

  Requests.close()
}

fn gather(take first: (Ticket, Request)) -> Batch {
  var batch = Batch {}
  batch.add(first)
  while batch.content_bytes < max_batch_bytes { batch.add(Requests.try_receive() else break) }
  batch
}

fn Batch.add(edit self, take call: (Ticket, Request)) {
  (ticket, request) = take call
  match take request {
    :upload(file) => {
      @uploads.push((ticket, file.header.id))
      @content_bytes += file.content.size
      @files.push(file)
    }
    :delete(id) => @deletions.push((ticket, id))
  }
}

fn write(edit store: Store, batch: Batch) {
  if not batch.uploads.is_empty() {
    now = Clock.now()
    failures = store.add_files(batch.files, file => grouping.group_for(file.header.expires_at, now))
    reply_to(batch.uploads, failures)
  }

  if not batch.deletions.is_empty() {
    reply_to(batch.deletions, store.delete_files(Set.of(batch.deletions.map(((_, id)) => id))))
  }
}

fn reply_to(callers: [(Ticket, Uuid)], failures: Failures) {
  for (ticket, id) in callers {
    Requests.reply(ticket, if failures.get(id) is some(why) { :failed(why) } else { :done })
  }
}
