// Crashes, power cuts, disk faults and races, at every write that the server makes.
import tasks
import server/scenarios {
  kill, move_clock, read_file_bytes, send_sigterm, set_disk_fault, start, wait, wait_for,
}
import ./helpers {
  change, client, compact, content_of, damage_first_file, delete, download, expiry_in, info,
  operator, restart_after_power_loss, server_time, total_size, try_change, try_compact, try_upload,
  upload, volume_path, volumes, with_server,
}

with scenarios

// Fills two volumes, and deletes the first file in each.
fn upload_with_holes() -> List<Text> {
  ids = List.filled_by(8, number => upload(content_of(number)))
  delete(ids[0])
  delete(ids[4])
  ids
}

fn expect_files(ids: [Text], deleted: [Int]) {
  for number, id in ids {
    expect download(id) == if deleted.has(number) { none } else { content_of(number) }
  }
}

fn compact_with_faults(budget: Int, skip_expiring_by: Moment? = none) {
  size_before = total_size()
  report = simulate(() => try_compact(budget, skip_expiring_by))
  wait(10s)  // If only the operator's connection was lost, the compaction is still running.
  if report.end is :status(200) {
    expect report.int_at("bytes_moved") <= budget
    expect report.int_at("bytes_recovered") == size_before - total_size()
  }

  // A volume that has left the list has left the disk too.
  listed = volumes().map(volume => volume.number)
  for number in 1..=2 {
    expect listed.has(number) == (read_file_bytes(volume_path(number)) is not none)
  }
}

test "whatever fails, an acknowledged upload or deletion lasts" {
  set_time_limit(120s)
  with_server(() => {
    ids = List.filled_by(3, number => upload(content_of(number)))

    // The first reaches new blocks of the disk, and the second starts a new volume.
    large = "x".repeat(9000)
    replies = simulate(() => {
      [try_upload(large), try_upload("small"), client().delete("/files/{ids[0]}")]
    })

    later = upload("later")
    is_deleted = download(ids[0]) is none
    expect is_deleted or replies[2].end is not :status(204)

    restart_after_power_loss()
    expect_files(ids, if is_deleted { [0] } else { [] })
    expect download(later) == "later"
    if replies[0].end is :status(201) { expect download(replies[0].text_at("id")) == large }
    if replies[1].end is :status(201) { expect download(replies[1].text_at("id")) == "small" }
    _ = volumes()
  })
}

test "wherever a compaction is interrupted, no file changes, and the next one finishes the job" {
  set_time_limit(120s)
  with_server(() => {
    ids = upload_with_holes()
    compact_with_faults(600)
    expect_files(ids, [0, 4])

    _ = compact(600)
    restart_after_power_loss()
    expect_files(ids, [0, 4])
    expect volumes().sum(volume => volume.live_files) == 6
    expect volumes().all(volume => volume.dead_bytes == 0)
  })
}

test "files that are deleted after an interrupted compaction stay deleted" {
  set_time_limit(120s)
  with_server(() => {
    ids = upload_with_holes()
    compact_with_faults(300)

    // This leaves one survivor, which pins the old volume, and frees the new one.
    delete(ids[1])
    delete(ids[2])
    _ = compact(0)
    restart_after_power_loss()
    expect_files(ids, [0, 1, 2, 4])
  })
}

test "whatever fails, deleting a file with two copies leaves it readable or gone for good" {
  set_time_limit(120s)
  with_server(() => {
    ids = upload_with_holes()
    set_disk_fault(:slow(1s))
    tasks.all(
      () => _ = try_compact(300),
      () => {
        wait_for(20s, () => operator().get("/volumes").contains(`"live_files":2`))
        kill()
      },
    )

    set_disk_fault(:ok)
    start([])
    expect volumes().map(volume => volume.live_files) == [2, 3, 1]

    reply = simulate(() => client().delete("/files/{ids[1]}"))
    _ = compact(0)
    is_deleted = download(ids[1]) is none
    expect is_deleted or reply.end is not :status(204)

    restart_after_power_loss()
    expect_files(ids, if is_deleted { [0, 1, 4] } else { [0, 4] })
  })
}

test "uploads, downloads and deletions go on during a compaction" {
  set_time_limit(120s)
  with_server(() => {
    ids = upload_with_holes()
    set_disk_fault(:slow(10ms))
    delay = 25ms * each(0..8)
    (report, added, _, _) = simulate(
      only: [],
      () => tasks.all(
        () => try_compact(600),
        () => {
          wait(delay)
          upload("added")
        },
        () => for number in [3, 5] {
          wait(delay)
          delete(ids[number])
        },
        () => for number in [1, 2, 6, 7] {
          wait(delay / 2)
          expect download(ids[number]) == content_of(number)
        },
      ),
    )

    expect report.status() == 200 and report.int_at("bytes_moved") <= 600
    expect report.int_at("volumes_removed.size") == 2
    before = volumes()
    restart_after_power_loss()
    expect volumes() == before
    expect_files(ids, [0, 3, 4, 5])
    expect download(added) == "added"
  })
}

test "a volume that's only chosen once another has to stay loses no upload that it took meanwhile" {
  set_time_limit(120s)
  with_server(() => {
    // Volume 2 is in another group, so it takes the upload but not volume 1's survivor.
    ids = List.filled_by(
      7,
      number => upload(content_of(number), if number < 4 { none } else { 30m }),
    )
    for number in [2, 3, 6] { delete(ids[number]) }
    damage_first_file(volume: 1)
    set_disk_fault(:slow(10ms))
    delay = 15ms * each(0..8)
    (report, added) = simulate(
      only: [],
      () => tasks.all(
        () => try_compact(399),
        () => {
          wait(delay)
          upload("added", 30m)
        },
      ),
    )

    expect report.json_at("volumes_removed") == "[2]" and report.int_at("bytes_moved") <= 399
    restart_after_power_loss()
    for number in [1, 4, 5] { expect download(ids[number]) == content_of(number) }
    expect download(added) == "added"
  })
}

test "a shutdown doesn't wait for a long compaction, and no file changes" {
  set_time_limit(120s)
  with_server(() => {
    ids = upload_with_holes()
    set_disk_fault(:slow(2s))
    delay = 1s * each(1..=8)
    (report, _) = tasks.all(
      () => try_compact(600),
      () => {
        wait(delay)
        send_sigterm()
      },
    )

    expect report.end is not :status(200)
    set_disk_fault(:ok)
    restart_after_power_loss()
    expect_files(ids, [0, 4])
    _ = compact(600)
    expect volumes().all(volume => volume.dead_bytes == 0)
  })
}

test "whatever fails, a file with two copies has the old expiry or the new, and then stays gone" {
  set_time_limit(120s)
  with_server(() => {
    // The damaged file pins volume 1, with the other's older copy in it.
    (damaged, id) = (upload("damaged", 30m), upload("tea", 30m))
    change(damaged, none)
    damage_first_file(volume: 1)
    expect compact(1000).int_at("files_moved") == 1

    (old_expiry, new_expiry) = (expiry_in(info(id)), server_time() + each(20m, 5h))
    reply = simulate(() => try_change(id, new_expiry))
    _ = volumes()
    expiry = expiry_in(info(id)) else panic("it expires either way")
    expect expiry == new_expiry or (expiry == old_expiry and reply.end is not :status(200))

    move_clock(expiry - server_time() - 1m)
    restart_after_power_loss()
    expect download(id) == "tea" and expiry_in(info(id)) == expiry

    move_clock(1m)
    expect compact(0).json_at("volumes_removed") == "[2]"
    restart_after_power_loss()
    expect download(id) is none
  })
}

test "whatever fails, a compaction loses no change that's made while it runs" {
  set_time_limit(120s)
  with_server(() => {
    ids = upload_with_holes()
    (expiry, changed) = (server_time() + 1h, [1, 3, 6])
    (_, replies) = simulate(
      () => tasks.all(
        () => try_compact(600),
        () => changed.map(number => try_change(ids[number], expiry)),
      )
    )

    wait(10s)
    _ = compact(1000)
    restart_after_power_loss()
    expect_files(ids, [0, 4])
    for at, number in changed {
      found = expiry_in(info(ids[number]))
      expect found == expiry or (found is none and replies[at].end is not :status(200))
    }
  })
}

test "a change that races a deletion and a compaction doesn't bring the file back" {
  set_time_limit(120s)
  with_server(() => {
    ids = upload_with_holes()
    set_disk_fault(:slow(10ms))
    (expiry, delay) = (server_time() + 1h, 30ms * each(0..5))
    (_, reply, _) = simulate(
      only: [],
      () => tasks.all(
        () => try_compact(600),
        () => {
          wait(delay)
          try_change(ids[1], expiry)
        },
        () => {
          wait(delay)
          delete(ids[1])
        },
      ),
    )

    expect reply.status() is 200 | 404
    expect_files(ids, [0, 1, 4])
    restart_after_power_loss()
    expect_files(ids, [0, 1, 4])
  })
}

test "whatever fails, a compaction leaves the volume of a file that it skips as it was" {
  set_time_limit(120s)
  with_server(() => {
    (ids, expiry) = (upload_with_holes(), server_time() + 1h)
    change(ids[2], expiry)
    before = volumes()[0]
    compact_with_faults(600, skip_expiring_by: expiry)

    restart_after_power_loss()
    expect volumes()[0] == before
    expect_files(ids, [0, 4])
  })
}
