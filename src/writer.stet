// The task that owns the store. It takes all the requests that are waiting as one batch, so that
// they share their syncs.

import uuid { Uuid }
import server/mailbox { Ticket }
import ./store { Failure, Failures, File, Store }

const max_batch_bytes = 8 << 20

pub type Request = upload(File)
pub type Reply = done | failed(Failure)

pub shared port Requests = mailbox.Mailbox<Request, Reply>

data Batch { files: List<File> = [], callers: List<(Ticket, Uuid)> = [], content_bytes: Size = 0 }

// Serves requests until it's canceled.
pub fn run(edit store: Store) {
  while mailbox.receive(Requests) is some(first) {
    batch = gather(first)
    failures = store.add_files(batch.files, _ => none)
    reply_to(batch.callers, failures)
  }

  Requests.close()
}

fn gather(take first: (Ticket, Request)) -> Batch {
  var batch = Batch {}
  batch.add(first)
  while batch.content_bytes < max_batch_bytes { batch.add(Requests.try_receive() else break) }
  batch
}

fn Batch.add(edit self, take call: (Ticket, Request)) {
  (ticket, request) = take call
  match take request {
    :upload(file) => {
      @callers.push((ticket, file.header.id))
      @content_bytes += file.content.size
      @files.push(file)
    }
  }
}

fn reply_to(callers: [(Ticket, Uuid)], failures: Failures) {
  for (ticket, id) in callers {
    Requests.reply(ticket, if failures.get(id) is some(why) { :failed(why) } else { :done })
  }
}
