// Seeing and changing a file's expiry.
import codec
import json
import tasks
import server/scenarios { kill, main_host, move_clock, set_disk_fault, start, wait, write_file }
import ./helpers {
  change, client, compact, damage_first_file, delete, download, expiry_in, figures, hundred_bytes,
  info, restart_after_kill, restart_after_power_loss, server_time, sizes, try_change, try_compact,
  try_upload, upload, upload_hundreds, upload_until, volume_path, volumes, with_default_server,
  year_2035, year_2040,
}

with scenarios

fn soon() -> Moment { server_time() + 2s }

// The size of the only volume, and its live, dead and bookkeeping bytes.
fn accounts() -> (Int, Int, Int, Int) {
  [volume] = volumes() else panic("there's just one volume")
  (volume.size, volume.live_bytes, volume.dead_bytes, volume.bookkeeping_bytes)
}

test "a file's info is what its upload said" {
  with_default_server(() => {
    for lifetime in [some(1h), some(1h + 1us), none] {
      uploaded = try_upload("tea", lifetime)
      reply = info(uploaded.text_at("id"))
      expect reply.status() == 200 and reply.body == uploaded.body
    }
  })
}

test "an unknown, deleted or expired file has no info" {
  with_default_server(() => {
    (deleted, expired) = (upload("deleted"), upload("expired", 1h))
    delete(deleted)
    move_clock(1h)
    for id in ["00000000-0000-4000-8000-000000000000", "tea", deleted, expired] {
      expect info(id).status() == 404
    }
  })
}

test "a file whose expiry is put off outlasts the old one, and a repeat writes nothing" {
  with_default_server(() => {
    first_expiry = soon()
    id = upload_until(0, first_expiry)
    expect info(id).int_at("size") == 100 and expiry_in(info(id)) == first_expiry

    for _ in 0..2 {
      reply = client().patch("/files/{id}", `{"expires_at":"2040-01-01T00:00:00Z"}`)
      expect reply.status() == 200 and reply.text_at("expires_at") == "2040-01-01T00:00:00.000Z"
      expect reply.body == info(id).body
      expect accounts() == (206, 100, 0, 106) and volumes()[0].expires_by == year_2040
    }

    move_clock(3s)
    expect compact(0).json_at("volumes_removed") == "[]"
    restart_after_kill()
    expect download(id) == hundred_bytes(0) and expiry_in(info(id)) == year_2040

    change(id, none)
    expect accounts().0 == 243 and volumes()[0].expires_by is none
  })
}

test "a file whose expiry is brought forward goes then, and no change brings it back" {
  with_default_server(() => {
    id = upload_until(0, none)
    change(id, soon())
    expect volumes()[0].expires_by is none

    move_clock(3s)
    for _ in 0..2 {
      expect download(id) is none and info(id).status() == 404
      refusal = try_change(id, none)
      expect refusal.status() == 404 and refusal.body == info(id).body
      restart_after_power_loss()
    }

    expect accounts() == (206, 0, 100, 106)
    expect compact(0).int_at("bytes_recovered") == 206 and volumes().is_empty()
  })
}

test "an older copy doesn't bring back a file that was cut short, and a damaged file can be too" {
  with_default_server(() => {
    ids = upload_hundreds(3)
    delete(ids[2])
    damage_first_file(volume: 1)
    expect compact(1000).int_at("files_moved") == 1 and volumes().size == 2

    change(ids[1], soon())
    move_clock(3s)
    expect compact(0).json_at("volumes_removed") == "[2]"
    restart_after_power_loss()
    expect download(ids[1]) is none and info(ids[1]).status() == 404
    expect info(ids[0]).status() == 200 and client().get("/files/{ids[0]}").status() == 500

    change(ids[0], soon())
    expect client().get("/files/{ids[0]}").text_at("error") == "damaged"
    move_clock(3s)
    expect compact(0).json_at("volumes_removed") == "[1]"
  })
}

// File 1 was moved to volume 2, and then changed to expire in 2035. A damaged file kept volume 1.
fn expect_a_change_after_a_move(id: Str) {
  expect sizes() == [(1, 517), (2, 206)]
  before = volumes()
  restart_after_kill()
  expect volumes() == before
  expect download(id) == hundred_bytes(1) and expiry_in(info(id)) == year_2035

  change(id, none)
  expect sizes() == [(1, 517), (2, 243)]
}

test "only a file's first change has to cancel its older copy, even across a restart" {
  with_default_server(() => {
    ids = upload_hundreds(3)
    delete(ids[2])
    damage_first_file(volume: 1)
    _ = compact(1000)
    expect sizes() == [(1, 480), (2, 169)]

    change(ids[1], year_2035)
    expect_a_change_after_a_move(ids[1])
  })
}

fn hex(digits: Str) -> List<u8> { codec.from_hex(digits) else panic("it's hex") }

test "the same holds of the volumes that an earlier build of the program wrote for those steps" {
  with_default_server(() => {
    first = concat([
      hex("5346564f4c554d31ffffffffffffffffdf5dbbc300000000000002059e9c9678"),
      hex("46a60a83026c3b4c789893463e10f16be5ffffffffffffffff000000647cf7dc89e8b40d90"),
      "1".pad_end(100, '0'),
      hex("463178faab70e74b16be06500bc3e69dc2ffffffffffffffff000000648e9c5f8ad2e91d09"),
      hundred_bytes(1),
      hex("460a0da1ce3e6a4b099e3c030369f31eedffffffffffffffff000000649dccac7e77c85389"),
      hundred_bytes(2),
      hex("440a0da1ce3e6a4b099e3c030369f31eedffffffffffffffff0000000000000000841ad9c1"),
      hex("443178faab70e74b16be06500bc3e69dc2ffffffffffffffff000000000000000059332c9b"),
    ])

    second = concat([
      hex("5346564f4c554d31ffffffffffffffffdf5dbbc300000000000000cee3dd2b69"),
      hex("463178faab70e74b16be06500bc3e69dc2ffffffffffffffff000000648e9c5f8ad2e91d09"),
      hundred_bytes(1),
      hex("453178faab70e74b16be06500bc3e69dc2080749936e81e00000000000000000007ec1b6b8"),
    ])

    kill()
    write_file(volume_path(1), first)
    write_file(volume_path(2), second)
    start([])
    expect_a_change_after_a_move("3178faab-70e7-4b16-be06-500bc3e69dc2")
  })
}

test "a bad change gets 400, a change of a deleted file gets 404, and neither writes anything" {
  with_default_server(() => {
    (kept, deleted) = (upload_until(0, none), upload_until(1, none))
    delete(deleted)
    before = volumes()
    bodies = [
      `{}`,
      `{"expires_at": ""}`,
      `{"expires_at": "2001-01-01T00:00:00Z"}`,
      `{"expires": null}`,
      `{"expires_at": null, "ttl": 60}`,
      `{"expires_at": 2208988800}`,
      `{"expires_at": null, "expires_at": "2040-01-01T00:00:00Z"}`,
      `[null]`,
      `null`,
      "",
    ]

    for body in bodies {
      for id in [kept, deleted] { expect client().patch("/files/{id}", body).status() == 400 }
    }

    expect try_change(kept, server_time()).status() == 400
    expect try_change(deleted, year_2040).status() == 404
    expect volumes() == before
  })
}

test "a change takes just the times that an upload takes" {
  with_default_server(() => {
    id = upload("tea")
    times = [
      "2040-01-01T00:00:00+05:30",
      "2040-01-01t00:00:00z",
      "2040-01-01 00:00:00Z",
      "2040-01-01",
      "2040-01-01T00:00:00",
      "2040-01-01T00:00Z",
      "2040-02-30T00:00:00Z",
      "2040-06-30T23:59:60Z",
      "2040-01-01T00:00:00.123456789Z",
      " 2040-01-01T00:00:00Z",
      "9999-12-31T23:59:59-05:00",
      "+020000-01-01T00:00:00Z",
      "+999999-01-01T00:00:00Z",
      "2208988800",
      "null",
      "tomorrow",
    ]

    for time in times {
      uploaded =
        client().call_with_bytes("POST", "/files?expires_at={time.percent_encode()}", "tea")
      changed = client().patch("/files/{id}", json.object().put("expires_at", time).finish())
      if uploaded.status() == 201 {
        expect changed.text_at("expires_at") == uploaded.text_at("expires_at")
      } else {
        expect changed.status() == 400
      }
    }
  })
}

test "changes at the same time each get their own reply, and the same one is written once" {
  with_default_server(() => {
    ids = List.filled_by(3, size => upload("x".repeat(size)))
    size_before = accounts().0
    replies = simulate(only: [], () => tasks.map_index(9, i => try_change(ids[i % 3], year_2040)))
    for i, reply in replies { expect reply.body == info(ids[i % 3]).body }
    expect accounts().0 == size_before + 3 * 37
  })
}

test "changes stop while there's still room to delete and compact" {
  with_default_server(() => {
    id = upload_until(0, none)
    main_host().edit_disk(disk => disk.free_bytes = 1 << 20)
    refusal = try_change(id, year_2040)
    expect refusal.status() == 507 and refusal.text_at("error") == "disk_full"
    expect expiry_in(info(id)) is none and client().get("/healthz").status() == 200

    change(id, none)
    expect accounts().0 == 169
  })
}

test "changed survivors go to the groups of their new expiries, even after a restart" {
  with_default_server(() => {
    expiry = soon()
    ids = List.filled_by(4, number => upload_until(number, expiry))
    change(ids[0], none)
    change(ids[1], year_2040)
    expect accounts().0 == 654

    move_clock(3s)
    restart_after_power_loss()
    expect figures(compact(273)) == ("[]", 0, 0, 0)
    expect figures(compact(274)) == ("[1]", 2, 274, 316)
    expect volumes().map(volume => (volume.number, volume.size, volume.expires_by is none))
      == [(2, 169, true), (3, 169, false)]

    _ = upload_until(4, year_2040)
    expect volumes().map(volume => volume.size) == [169, 306]
    restart_after_power_loss()
    expect expiry_in(info(ids[0])) is none and expiry_in(info(ids[1])) == year_2040
    for number in 0..2 { expect download(ids[number]) == hundred_bytes(number) }
  })
}

test "a survivor that wasn't changed stays in its group, and the gain counts both new headers" {
  with_default_server(() => {
    ids = List.filled_by(2, number => upload_until(number, year_2040))
    group = volumes()[0].expires_by
    change(ids[1], none)
    expect figures(compact(1000)) == ("[1]", 2, 274, 5)
    expect volumes().map(volume => (volume.number, volume.expires_by)) == [(2, group), (3, none)]
    expect figures(compact(1000)) == ("[]", 0, 0, 0)
  })
}

test "a file that was changed back is grouped afresh, but only the first time that it moves" {
  with_default_server(() => {
    expiry = server_time() + 1001h
    ids = List.filled_by(3, number => upload_until(number, expiry))
    first_group = volumes()[0].expires_by
    for id in ids[1..] {
      change(id, none)
      change(id, expiry)
    }

    move_clock(900h)
    _ = compact(1000)
    probe = upload_until(3, expiry)
    second_group = volumes()[1].expires_by
    expect second_group != first_group
    expect volumes().map(volume => (volume.expires_by, volume.live_files))
      == [(first_group, 1), (second_group, 3)]

    move_clock(100h)
    delete(probe)
    expect compact(1000).int_at("files_moved") == 2
    _ = upload_until(4, expiry)
    expect volumes().map(volume => volume.live_files) == [1, 2, 1]
    expect volumes()[1].expires_by == second_group
  })
}

test "a file costs the same to move, however often it was changed" {
  set_time_limit(120s)
  with_default_server(() => {
    id = upload_until(0, none)
    for turn in 0..1000 {
      change(id, if turn % 2 == 0 { year_2040 } else { none })
    }

    expect accounts().0 == 37_169
    expect figures(compact(137)) == ("[1]", 1, 137, 37_000)
    expect expiry_in(info(id)) is none
  })
}

test "when the clock goes back during a compaction, it loses no change and keeps to its budget" {
  set_time_limit(120s)
  with_default_server(() => {
    // Volume 1 is taken first. Volume 2 has a file that has expired when the compaction starts.
    start(["VOLUME_BYTES=500"])
    _ = upload_until(0, none)
    delete(upload("x".repeat(1000)))
    ids = [10m, 50m, 50m, 50m].map(lifetime => upload(hundred_bytes(1), lifetime))
    move_clock(30m)

    // Either that file is given longer, or one that's yet to move is made to look expired too.
    (id, expiry) = each((ids[0], year_2040), (ids[3], server_time() - 10m))
    delay = 500ms + 2s * each(0..6)
    set_disk_fault(:slow(1s))
    (report, changed) = tasks.all(
      () => try_compact(4 * 137),
      () => {
        wait(delay)
        move_clock(-30m)
        try_change(id, expiry)
      },
    )

    set_disk_fault(:ok)
    expect report.json_at("volumes_removed") == "[1]" and report.int_at("bytes_moved") <= 4 * 137
    expect changed.status() == 200
    restart_after_power_loss()
    expect expiry_in(info(id)) == expiry
    for kept in ids { expect download(kept) == hundred_bytes(1) }
  })
}

// A change syncs its record and then its mark, and undoing it takes more syncs.
fn fail_syncs_after(count: Int?) {
  main_host().edit_disk(disk => disk.syncs_before_failure = count)
}

fn statuses(id: Str) -> List<Int> {
  [client().get("/files/{id}").status(), info(id).status(), try_change(id, none).status()]
}

test "a file doesn't get 404 while a failed change might yet keep it alive" {
  with_default_server(() => {
    (first_expiry, later_expiry) = (server_time() + 1m, server_time() + 1h)
    (id, other) = (upload_until(0, first_expiry), upload_until(1, first_expiry))
    fail_syncs_after(1)
    expect try_change(id, later_expiry).status() == 500
    expect expiry_in(info(id)) == first_expiry and client().get("/healthz").status() == 503
    expect try_change(id, first_expiry).status() == 500

    move_clock(1m)
    expect statuses(id) == [500, 500, 500] and statuses(other) == [404, 404, 404]

    // The doubt ends when the change is undone, or when it no longer matters.
    if each(true, false) { fail_syncs_after(none) } else { move_clock(1h) }
    wait(1s)
    expect statuses(id) == [404, 404, 404]

    fail_syncs_after(none)
    restart_after_power_loss()
    expect statuses(id) == [404, 404, 404]
  })
}

test "a change that fails before its commit leaves no doubt" {
  with_default_server(() => {
    (id, elsewhere) = (upload("tea", 1m), upload("tea"))
    fail_syncs_after(0)
    expect try_change(id, none).status() == 500
    change(elsewhere, none)

    move_clock(1m)
    expect statuses(id) == [404, 404, 404]
    kill()
    fail_syncs_after(none)
    start([])
    expect statuses(id) == [404, 404, 404]
  })
}
