// The HTTP API. README.md describes it.

import error
import json { Json }
import settings
import time
import url
import uuid { Uuid }
import server/http { Created, SignedIn, Staff }
import server/mailbox
import server/verbs { Verbs }
import ./catalog { Index, Summary }
import ./compaction { Grant, Report }
import ./disk { Damaged, VolumeFolder }
import ./doubts { Doubts }
import ./expiry { has_expired }
import ./health { Health }
import ./layout { ExpiryChange, FileHeader }
import ./store { Failure, File }
import ./writer { Requests }

// An empty expiry is refused, since it would otherwise keep the file for good.
data UploadOptions { expires_at: Moment? }
UploadOptions is http.Query { null_is_none = false }

// The field has to be sent, and a null in it means never.
data NewExpiry is Json { expires_at: Moment?? }

// Replies use `time.format`, since a Moment's own JSON isn't RFC 3339 after the year 9999.
data FileInfo { id: Uuid, size: Size, expires_at: Text? }
FileInfo is Json { writes_null = true }

fn FileInfo.of(id: Uuid, size: Size, expires_at: Moment?) -> FileInfo {
  FileInfo { id, size, expires_at: expires_at.map(time.format) }
}

data VolumeView {
  number: Int,
  expires_by: Text?,
  size: Size,
  live_files: Size,
  live_bytes: Size,
  dead_bytes: Size,
  bookkeeping_bytes: Size,
}

VolumeView is Json { writes_null = true }

data VolumeList is Json { volumes: List<VolumeView> }

pub fn add_routes(edit router: http.Router<Text>) {
  // Only the health check is open to strangers, and only files are open to clients.
  claim before http.Router.adds(_, route, _) {
    match route.text {
      "GET /healthz" => not route.writes
      "POST /files" | "GET /files/:id" | "DELETE /files/:id" => route.entry is :credential
      "GET /files/:id/info" | "PATCH /files/:id" => route.entry is :credential
      else => route.entry is :staff
    }
  }

  router.health("/healthz", () => Health.takes_changes())
  router.with(http.Options { max_body: layout.max_content_size }, group => {
    group.write("POST /files", upload)
  })

  router.read("GET /files/:id", download)
  router.read("GET /files/:id/info", show_info)
  router.write("PATCH /files/:id", change_expiry)
  router.write("DELETE /files/:id", delete)
  router.read("GET /volumes", list_volumes)
  router.with(http.Options { time_limit: forever }, group => {
    group.write("POST /compactions", compact)
  })
}

fn upload(
  _: SignedIn<Text>,
  request: http.Request,
  query: http.Later<UploadOptions>,
  body: http.Body,
) -> Created<FileInfo> {
  // The id in the reply is the one under which the writer has stored this body and expiry.
  claim if succeeds {
    any ask(asked) returned _ {
      asked is :upload(file)
        and file.header.id == result.value.id
        and file.content == body.bytes
        and any http.Later<UploadOptions>.read returned sent {
          file.header.expires_at == sent.expires_at
        }
    }
  }

  refuse_unknown_params(request, "an upload", known: ["expires_at"])
  options = query.read()
  refuse_past_expiry(options.expires_at)

  header = FileHeader.of(uuid.v4(Random.bytes(16)), options.expires_at, body.bytes)
  _ = ask(:upload(File { header, content: body.bytes }))
  Created(FileInfo.of(header.id, header.size, header.expires_at))
}

fn refuse_past_expiry(expires_at: Moment?) {
  if has_expired(expires_at, Clock.now()) {
    fail error.with_field(error.bad_request("must be in the future", code: "expired"), "expires_at")
  }
}

// The library would skip them, so a misspelled expiry would keep its file for good, and a dry run
// would be a real one.
fn refuse_unknown_params(request: http.Request, action: Literal, known: [Str] = []) {
  query = request.target().cut('?').1 else return
  unknown = url.parse_query(query).first_where(param => not known.has(param.name)) else return
  fail error.with_field(
    error.bad_request("isn't a parameter of {action}", code: "unknown_parameter"),
    unknown.name,
  )
}

fn download(_: SignedIn<Text>, id: Uuid) -> http.Response {
  claim before store.read(_, asked, now) { asked == id and last Clock.now returned now }
  claim before http.bytes(_, _, content) {
    any store.read returned found { found is some(stored) and stored == content }
  }

  content = store.read(settings.Given<VolumeFolder>.get(), id, Clock.now()) catch Damaged(damage) {
    Log.line("can't read the file {id}: {damage}")
    fail error.new_with_cause(500, "the file is damaged", :damaged, code: "damaged")
  }

  http.bytes(200, "application/octet-stream", content else fail not_found(id))
}

fn show_info(_: SignedIn<Text>, id: Uuid) -> FileInfo {
  claim before Index.locate(asked, now) { asked == id and last Clock.now returned now }

  slot = Index.locate(id, Clock.now())?.slot else fail not_found(id)
  FileInfo.of(id, slot.size, slot.expires_at)
}

fn change_expiry(
  _: SignedIn<Text>,
  request: http.Request,
  id: Uuid,
  body: http.Later<NewExpiry>,
) -> FileInfo {
  claim if succeeds {
    any ask(asked) returned _ {
      asked is :change(change)
        and change.id == id
        and any http.Later<NewExpiry>.read returned sent {
          sent.expires_at == some(change.expires_at)
        }
    }
  }

  refuse_unknown_params(request, "a change of expiry")
  expires_at = error.check_field("expires_at", body.read().expires_at, "is needed")
  refuse_past_expiry(expires_at)
  :changed(:expiry_set(size)) =
    ask(:change(ExpiryChange { id, expires_at })) else fail not_found(id)
  FileInfo.of(id, size, expires_at)
}

// A 404 has to be final, so it isn't given for a file that a restart might find alive.
fn not_found(id: Uuid) -> error.Error {
  if Doubts.may_keep_alive(id, Clock.now()) { error_for(:disk_failed) } else { error.not_found() }
}

// This succeeds for a file that's already gone, so a client can safely retry.
fn delete(_: SignedIn<Text>, request: http.Request, id: Uuid) {
  claim if succeeds { ask(writer.Request.delete(id)) returned _ }

  refuse_unknown_params(request, "a deletion")
  _ = ask(:delete(id))
}

fn list_volumes(_: Staff<Text>) -> VolumeList {
  :listed(summaries) = ask(:list_volumes) else panic("a listing has the volumes")
  VolumeList { volumes: summaries.map(view_of) }
}

fn view_of(summary: Summary) -> VolumeView {
  VolumeView {
    number: summary.number,
    expires_by: summary.usage.expires_by.map(time.format),
    size: summary.size,
    live_files: summary.usage.live_files,
    live_bytes: summary.usage.live_bytes,
    dead_bytes: summary.usage.dead_bytes,
    bookkeeping_bytes: summary.usage.bookkeeping_bytes,
  }
}

fn compact(_: Staff<Text>, request: http.Request, grant: http.Later<Grant>) -> Report {
  refuse_unknown_params(request, "a compaction")
  :compacted(report) = ask(:compact(grant.read())) else panic("a compaction has a report")
  report
}

// Has the writer carry out a request, and fails if it couldn't. A change is durable by then.
fn ask(take request: writer.Request) -> writer.Reply {
  claim if succeeds {
    result is not :failed(_)
      and result is not :changed(:failed(_))
      and result is not :already_compacting
  }

  claim if succeeds {
    any mailbox.call<writer.Request, writer.Reply>(_, sent, _) returned reply {
      sent == old request and reply == result
    }
  }

  is_read_only = request is :list_volumes
  reply = mailbox.call(Requests, request, is_read_only)
  match reply {
    :failed(why) | :changed(:failed(why)) => fail error_for(why)
    :already_compacting => fail error.conflict("a compaction is running", code: "compacting")
    :done | :changed(_) | :listed(_) | :compacted(_) => reply
  }
}

fn error_for(failure: Failure) -> error.Error {
  match failure {
    :disk_full => error.new(507, "the disk is full", code: "disk_full")
    :index_full => error.new(507, "the index has filled memory", code: "index_full")
    :disk_failed => error.new(500, "the disk failed", code: "disk_failed")
  }
}
