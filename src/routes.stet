// The HTTP API. README.md describes it.

import error
import json { Json }
import settings
import uuid { Uuid }
import server/http { Created, SignedIn }
import server/mailbox
import server/verbs { Verbs }
import ./disk { Damaged, VolumeFolder }
import ./layout { FileHeader }
import ./store { Failure, File }
import ./writer { Requests }

// An empty expiry is refused, since it would otherwise keep the file for good.
data UploadOptions { expires_at: Moment? }
UploadOptions is http.Query { null_is_none = false }

data Uploaded { id: Uuid, size: Size, expires_at: Moment? }
Uploaded is Json { writes_null = true }

pub fn add_routes(edit router: http.Router<Text>) {
  router.health("/healthz", () => true)
  router.with(http.Options { max_body: layout.max_content_size }, group => {
    group.write("POST /files", upload)
  })

  router.read("GET /files/:id", download)
  router.write("DELETE /files/:id", delete)
}

fn upload(_: SignedIn<Text>, options: UploadOptions, body: http.Body) -> Created<Uploaded> {
  if options.expires_at is some(expiry) and expiry <= Clock.now() {
    fail error.with_field(error.bad_request("must be in the future", code: "expired"), "expires_at")
  }

  header = FileHeader.of(uuid.v4(Random.bytes(16)), options.expires_at, body.bytes)
  change(:upload(File { header, content: body.bytes }))
  Created(Uploaded { id: header.id, size: header.size, expires_at: header.expires_at })
}

fn download(_: SignedIn<Text>, id: Uuid) -> http.Response {
  content = store.read(settings.Given<VolumeFolder>.get(), id, Clock.now()) catch Damaged(damage) {
    Log.line("can't read the file {id}: {damage}")
    fail error.new_with_cause(500, "the file is damaged", :damaged, code: "damaged")
  }

  http.bytes(200, "application/octet-stream", error.found(content))
}

// This succeeds for a file that's already gone, so a client can safely retry.
fn delete(_: SignedIn<Text>, id: Uuid) { change(:delete(id)) }

// Returns once the change is durable.
fn change(take request: writer.Request) {
  match mailbox.call(Requests, request) {
    :done => {}
    :failed(failure) => fail error_for(failure)
  }
}

fn error_for(failure: Failure) -> error.Error {
  match failure {
    :disk_full => error.new(507, "the disk is full", code: "disk_full")
    :disk_failed => error.new(500, "the disk failed", code: "disk_failed")
  }
}
