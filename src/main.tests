// These tests run the real server on a simulated network, disk and clock.
import time
import server/scenarios {
  anonymous, checkpoint, kill, main_host, move_clock, read_file_bytes, run_command, set_disk_fault,
  start, write_file,
}
import ./helpers {
  bytes_of, client, compact, damage_first_file, delete, download, figures, flip_byte, hundred_bytes,
  move_out, operator, restart_after_power_loss, sizes, try_upload, upload, volume_path, volumes,
  with_default_server, with_server,
}

with scenarios

test "only the health check works without a token" {
  with_server(() => {
    id = upload("tea")
    expect anonymous().get("/healthz").status() == 200
    expect anonymous().get("/files/{id}").status() == 401
    expect anonymous().call_with_bytes("POST", "/files", "tea").status() == 401
    expect anonymous().get("/files/{id}/info").status() == 401
    expect anonymous().patch("/files/{id}", `{"expires_at":null}`).status() == 401
    expect anonymous().delete("/files/{id}").status() == 401
  })
}

test "any bytes come back as they were, even after a power cut" {
  with_server(() => {
    contents = [List<u8>(), List.filled_by(1000, i => u8.wrap(i)), copy "tea".bytes]
    ids = contents.map(content => upload(content))
    restart_after_power_loss()
    for at, id in ids { expect client().get("/files/{id}").bytes() == contents[at] }
  })
}

test "an unknown or malformed id isn't found" {
  with_server(() => {
    expect download("00000000-0000-4000-8000-000000000000") is none
    expect download("tea") is none
  })
}

test "uploads at the same time each get their own file" {
  with_server(() => {
    ids = simulate(only: [], () => tasks.map_index(12, i => upload("file {i}")))
    for i, id in ids { expect download(id) == "file {i}" }
  })
}

test "a failing disk refuses uploads, and they work again when it does" {
  with_server(() => {
    first = upload("first")
    is_full = each(true, false)
    set_disk_fault(if is_full { :full } else { :error })
    expect try_upload("lost").status() == if is_full { 507 } else { 500 }
    expect download(first) == "first"
    expect volumes().map(volume => volume.live_files) == [1]

    set_disk_fault(:ok)
    second = upload("second")
    restart_after_power_loss()
    expect download(first) == "first" and download(second) == "second"
  })
}

test "a deleted file stays deleted when the index is rebuilt" {
  with_server(() => {
    (gone, kept) = (upload("gone"), upload("kept"))
    delete(gone)
    expect download(gone) is none

    restart_after_power_loss()
    expect download(gone) is none and download(kept) == "kept"
  })
}

test "a deletion can be repeated, even at the same time" {
  with_server(() => {
    id = upload("tea")
    simulate(only: [], () => tasks.each_index(3, _ => delete(id)))
    delete(id)
    expect download(id) is none
  })
}

test "a file can be read until it expires, across restarts" {
  with_server(() => {
    (brief, lasting) = (upload("brief", 1h), upload("lasting"))
    move_clock(59m)
    restart_after_power_loss()
    expect download(brief) == "brief"

    move_clock(1m)
    expect download(brief) is none and download(lasting) == "lasting"
  })
}

test "an expiry has to be a time in the future" {
  with_server(() => {
    for bad in ["2020-01-01T00:00:00Z", "tomorrow", "2030-02-30T00:00:00Z", ""] {
      expect client().call_with_bytes("POST", "/files?expires_at={bad}", "tea").status() == 400
    }

    far = client().call_with_bytes("POST", "/files?expires_at=9999-12-31T23:59:59Z", "tea")
    expect far.text_at("expires_at") == "9999-12-31T23:59:59.000Z"
    expect download(far.text_at("id")) == "tea"
  })
}

fn upload_with_query(query: Str) -> scenarios.Reply {
  client().call_with_bytes("POST", "/files{query}", "tea")
}

test "a misspelled expiry is refused by name, and nothing is stored" {
  with_server(() => {
    _ = helpers.small_store(deleted: [])
    before = volumes()
    refusals = [
      ("?expires=2040-01-01T00:00:00Z", "expires"),
      ("?Expires_At=2040-01-01T00:00:00Z", "Expires_At"),
      ("?expires_at=2040-01-01T00:00:00Z&ttl=60", "ttl"),
    ]

    for (query, name) in refusals {
      reply = upload_with_query(query)
      expect reply.status() == 400 and reply.text_at("field") == name
    }

    expect volumes() == before
    for query in ["", "?", "?expires_at=2040-01-01T00:00:00Z"] {
      expect upload_with_query(query).status() == 201
    }
  })
}

// A query parameter's name as it's sent, and as it's meant.
table Spelling    | sent: Str          | meant: Str {
  plain           | "expires_at"       | "expires_at"
  escaped         | "expires%5Fat"     | "expires_at"
  escaped_twice   | "expires%255Fat"   | "expires%5Fat"
  capitals        | "EXPIRES_AT"       | "EXPIRES_AT"
  spaced          | "expires_at+"      | "expires_at "
  listed          | "expires_at%5B%5D" | "expires_at[]"
  second_mark     | "?expires_at"      | "?expires_at"
  after_semicolon | "a;expires_at"     | "a;expires_at"
  other           | "ttl"              | "ttl"
}

test "an upload's query is obeyed in full, or else refused with nothing stored" {
  with_server(() => {
    expiry = "2040-01-01T00:00:00.000Z"
    first = each(Spelling.all)
    var queries: List<List<Spelling>> = [[first]]
    for second in Spelling.all { queries.push([first, second]) }
    for names in queries {
      for value in ["={expiry}", "=2020-01-01T00:00:00Z", "=60", "=", ""] {
        before = volumes()
        reply = upload_with_query("?" + names.map(name => "{name.sent}{value}").join("&"))
        unknown = names.map(name => name.meant).filter(name => name != "expires_at")
        if unknown.is_empty() and names.size == 1 and value == "={expiry}" {
          expect reply.status() == 201 and reply.text_at("expires_at") == expiry
        } else {
          expect reply.status() == 400 and volumes() == before
          expect reply.text_at("field") == (unknown.first() else "expires_at")
        }
      }
    }

    expect upload_with_query("?={expiry}").status() == 400
  })
}

test "a compaction, a change or a deletion with a query is refused, and changes nothing" {
  with_server(() => {
    (in_2035, budget) = ("2035-01-01T00:00:00Z", `{"budget_bytes":1000}`)
    start(["VOLUME_BYTES=100000"])
    ids = List.filled_by(4, number => {
      path = "/files?expires_at={in_2035}"
      client().call_with_bytes("POST", path, hundred_bytes(number)).text_at("id")
    })

    for id in ids[1..] { delete(id) }
    before = volumes()
    refusals = [
      (operator().post("/compactions?dry_run=true", budget), "dry_run"),
      (operator().post("/compactions?skip_expiring_by={in_2035}", budget), "skip_expiring_by"),
      (client().patch("/files/{ids[0]}?expires_at={in_2035}", `{"expires_at":null}`), "expires_at"),
      (client().delete("/files/{ids[0]}?dry_run=true"), "dry_run"),
    ]

    for (reply, name) in refusals {
      expect reply.status() == 400 and reply.text_at("error") == "unknown_parameter"
      expect reply.text_at("field") == name
    }

    expect volumes() == before and client().get("/files/{ids[0]}?v=2").body == hundred_bytes(0)
    expect figures(operator().post("/compactions?", budget)) == ("[1]", 1, 137, 522)
  })
}

test "the caller and the id's form are checked before the query, and the file after it" {
  with_default_server(() => {
    _ = upload(hundred_bytes(0))
    budget = `{"budget_bytes":1000}`
    expect anonymous().post("/compactions?x=1", budget).status() == 401
    expect client().post("/compactions?x=1", budget).status() == 403
    expect client().delete("/files/tea?x=1").status() == 404
    refusal = client().delete("/files/00000000-0000-4000-8000-000000000000?x=1")
    expect refusal.status() == 400 and refusal.text_at("field") == "x"
    expect sizes() == [(1, 169)]
  })
}

type Change = compaction | expiry | deletion

test "whatever is in a change's query or its body, it's told of the first parameter" {
  with_server(() => {
    (id, change) = (helpers.small_store()[0], each(Change.all))
    before = volumes()
    for name in Spelling.all {
      for rest in ["", "=", "=true&budget_bytes=1"] {
        for is_body_valid in [true, false] {
          reply = send_change(change, id, "?{name.sent}{rest}", is_body_valid)
          expect reply.status() == 400 and reply.text_at("error") == "unknown_parameter"
          expect reply.text_at("field") == name.meant
        }
      }
    }

    expect send_change(change, id, "?=true").status() == 400 and volumes() == before
    expect send_change(change, id, "?").status() == if change is :deletion { 204 } else { 200 }
    expect volumes() != before
  })
}

fn send_change(change: Change, id: Str, query: Str, is_body_valid: Bool = true) -> scenarios.Reply {
  valid = if change is :expiry {
    `{"expires_at":"2035-01-01T00:00:00Z"}`
  } else {
    `{"budget_bytes":999}`
  }

  body = if is_body_valid { valid } else { "[" }
  match change {
    :compaction => operator().post("/compactions{query}", body)
    :expiry => client().patch("/files/{id}{query}", body)
    :deletion => client().delete("/files/{id}{query}")
  }
}

test "requests that only read ignore their queries" {
  with_server(() => {
    id = upload("tea")
    for path in ["/files/{id}", "/files/{id}/info", "/volumes", "/healthz"] {
      expect operator().get("{path}?ttl=60").status() == 200
    }
  })
}

test "however late an expiry is, every time in a reply is in RFC 3339" {
  with_server(() => {
    expiry = each("9999-12-31T23:59:59Z", "9999-12-31T23:59:59-05:00", "%2B020000-01-01T00:00:00Z")
    reply = client().call_with_bytes("POST", "/files?expires_at={expiry}", "tea")
    listing = operator().get("/volumes")
    expires_by = time.parse(listing.text_at("volumes.0.expires_by"))
    expect expires_by is some(end)
      and time.parse(reply.text_at("expires_at")) is some(at)
      and at <= end
    expect download(reply.text_at("id")) == "tea"
  })
}

test "a file that's deleted after its expiry stays gone if the clock goes back" {
  with_server(() => {
    id = upload("tea", 1h)
    move_clock(2h)
    delete(id)
    move_clock(-2h)
    expect download(id) is none
  })
}

test "only an operator sees the volumes" {
  with_server(() => {
    expect anonymous().get("/volumes").status() == 401
    expect client().get("/volumes").status() == 403
    expect operator().get("/volumes").body == `{"volumes":[]}`
  })
}

test "deleted and expired files count as dead, and a rebuild counts the same" {
  with_server(() => {
    _ = upload("kept")
    delete(upload("deleted"))
    _ = upload("brief", 30m)
    expect volumes().map(volume => (volume.live_bytes, volume.dead_bytes)) == [(4, 7), (5, 0)]

    move_clock(30m)
    before = volumes()
    expect before.map(volume => (volume.live_bytes, volume.dead_bytes)) == [(4, 7), (0, 5)]

    restart_after_power_loss()
    expect volumes() == before
  })
}

test "files that expire together share a volume, until it's full" {
  with_server(() => {
    for minutes in 1..=3 {
      _ = upload("a".repeat(150), 10m * minutes)
      _ = upload("b", 720h + 1m * minutes)
      _ = upload("cc")
    }

    expect volumes().map(volume => volume.live_bytes) == [300, 3, 6, 150]
    expect volumes()[0].expires_by == volumes()[3].expires_by and volumes()[2].expires_by is none
  })
}

test "damaged content is never served, and doesn't affect other files" {
  with_server(() => {
    (damaged, intact) = (upload("damaged"), upload("intact"))
    kill()
    damage_first_file(volume: 1)
    start([])
    reply = client().get("/files/{damaged}")
    expect reply.status() == 500 and reply.text_at("error") == "damaged"
    expect download(intact) == "intact"
  })
}

test "a damaged deletion stops the start, and doesn't revive its file" {
  with_server(() => {
    delete(upload("tea"))
    kill()
    flip_byte(1, 32 + 40 + 5)
    result = run_command("")
    expect result.exit_code == 4 and result.stderr.contains("volume 1 is damaged at byte 72")
  })
}

test "a damaged mark is mended, and the log says so" {
  with_server(() => {
    (gone, kept) = (upload("gone"), upload("kept"))
    delete(gone)
    kill()
    intact = read_file_bytes(volume_path(1))
    flip_byte(1, 25)
    since = checkpoint()
    start([])
    expect download(gone) is none and download(kept) == "kept"
    expect since.was_logged("volume 1 has a damaged commit mark")
    expect read_file_bytes(volume_path(1)) == intact
  })
}

test "a volume with a damaged mark that has also lost a deletion stops the start" {
  with_server(() => {
    ids = ["one", "two", "six"].map(content => upload(content))
    delete(ids[1])
    kill()
    flip_byte(1, 25)
    bytes = bytes_of(1)
    write_file(volume_path(1), bytes[..bytes.size - 37])
    result = run_command("")
    expect result.exit_code == 4 and result.stderr.contains("volume 1 is damaged at byte 152")
  })
}

test "a start without a volume forgets its files, and they return with it, even if deleted" {
  with_default_server(() => {
    id = upload(hundred_bytes(0))
    kill()
    bytes = move_out(1)
    start([])
    expect download(id) is none
    delete(id)

    kill()
    write_file(volume_path(1), bytes)
    start([])
    expect download(id) == hundred_bytes(0)
  })
}

test "uploads stop while there's still room to delete and compact" {
  with_server(() => {
    (kept, large) = (upload("kept"), upload("x".repeat(10_000)))
    main_host().edit_disk(disk => disk.free_bytes = 2 * (400 + (4 << 20)))
    refusal = try_upload("tea")
    expect refusal.status() == 507 and refusal.text_at("error") == "disk_full"

    delete(large)
    expect compact(100).int_at("files_moved") == 1
    expect download(upload("tea")) == "tea" and download(kept) == "kept"
  })
}
