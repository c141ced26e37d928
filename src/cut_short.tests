// A volume that's cut short, or replaced by an older copy, while the server runs.
import tasks
import server/scenarios { becomes_true, checkpoint, kill, set_disk_fault, start, wait, write_file }
import ./helpers {
  bytes_of, client, delete, download, figures, health, hundred_bytes, move_out, operator,
  restart_after_kill, server_time, sizes, try_change, try_compact, try_upload, upload,
  upload_hundreds, volume_path, with_default_server, with_server, year_2035,
}

with scenarios

test "a volume that's been cut short takes no upload, until the whole of it is back" {
  with_server(() => {
    var ids = upload_hundreds(2)
    whole = bytes_of(1)
    write_file(volume_path(1), whole[..100])
    expect try_upload(hundred_bytes(2)).status() == 500
    expect becomes_true(5s, () => health() == 503) and bytes_of(1) == whole[..100]

    write_file(volume_path(1), whole)
    expect becomes_true(5s, () => health() == 200)
    ids.push(upload(hundred_bytes(2)))
    expect bytes_of(1).size == 443

    restart_after_kill()
    for number, id in ids { expect download(id) == hundred_bytes(number) }
  })
}

test "an older copy that's put in a volume's place takes no deletion or change" {
  with_server(() => {
    id = upload(hundred_bytes(0))
    older = bytes_of(1)
    expect older.size == 169
    _ = upload(hundred_bytes(1))
    write_file(volume_path(1), older)

    reply = if each(true, false) {
      client().delete("/files/{id}")
    } else {
      try_change(id, year_2035)
    }

    expect reply.status() == 500
    wait(1s)
    expect bytes_of(1) == older

    restart_after_kill()
    expect download(id) == hundred_bytes(0)
  })
}

test "a compaction moves no file into a volume that's been cut short" {
  with_server(() => {
    start(["VOLUME_BYTES=500"])
    ids = upload_hundreds(5)
    for id in ids[1..4] { delete(id) }
    expect (bytes_of(1).size, bytes_of(2).size) == (691, 169)

    write_file(volume_path(2), bytes_of(2)[..100])
    expect try_compact(1000).status() == 500
    expect (bytes_of(1).size, bytes_of(2).size) == (691, 100)

    kill()
    _ = move_out(2)
    start([])
    expect download(ids[0]) == hundred_bytes(0)
  })
}

test "a compaction saves the files from before a cut, and calls the others damaged" {
  with_default_server(() => {
    start(["VOLUME_BYTES=500"])
    ids = upload_hundreds(5)
    for id in ids[1..3] { delete(id) }
    write_file(volume_path(1), bytes_of(1)[..300])

    report = try_compact(1000)
    expect report.status() == 200 and figures(report) == ("[]", 1, 137, -137)
    expect report.json_at("damaged_files") == "[\"{ids[3]}\"]"
    expect report.json_at("unreadable_volumes") == "[]"
    expect (bytes_of(1).size, bytes_of(2).size) == (300, 306)
    for number in [0, 4] { expect download(ids[number]) == hundred_bytes(number) }
    wait(1s)
    expect health() == 200
  })
}

test "the list of volumes fails once a cut is known, and works as soon as the volume is back" {
  with_default_server(() => {
    ids = upload_hundreds(2)
    whole = bytes_of(1)
    write_file(volume_path(1), whole[..200])
    expect try_upload(hundred_bytes(2)).status() == 500
    expect operator().get("/volumes").status() == 500
    expect download(ids[0]) == hundred_bytes(0)
    lost = client().get("/files/{ids[1]}")
    expect lost.status() == 500 and lost.text_at("error") == "damaged"

    write_file(volume_path(1), whole)
    expect sizes() == [(1, 306)]
    for number, id in ids { expect download(id) == hundred_bytes(number) }
  })
}

// The last is the server's own try at putting right a write that failed before the cut.
type Write = upload | deletion | change | compaction | recovery

test "wherever a volume is cut, and whatever would write to it, it's left alone and named" {
  set_time_limit(120s)
  with_server(() => {
    // Volume 2 is open, and volume 1 has a survivor to move there.
    ids = upload_hundreds(4)
    for id in ids[1..3] { delete(id) }
    (whole, write) = (bytes_of(2), each(Write.all))
    if write is :recovery {
      set_disk_fault(:error)
      expect try_upload("tea").status() == 500
    }

    cut = whole[..each(0, 25, 32, 100, whole.size - 1)]
    write_file(volume_path(2), cut)
    set_disk_fault(:ok)
    since = checkpoint()
    reply = match write {
      :upload => try_upload("tea")
      :deletion => client().delete("/files/{ids[3]}")
      :change => try_change(ids[3], server_time() + 1h)
      :compaction => try_compact(1000)
      :recovery => {
        wait(2s)
        try_upload("tea")
      }
    }

    expect reply.status() == 500 and since.was_logged("00000002.vol")
    wait(2s)
    expect client().delete("/files/{ids[0]}").status() == 500
    expect health() == 503 and bytes_of(2) == cut and download(ids[0]) == hundred_bytes(0)

    write_file(volume_path(2), whole)
    expect becomes_true(5s, () => health() == 200)
    later = upload("later")
    restart_after_kill()
    for number in [0, 3] { expect download(ids[number]) == hundred_bytes(number) }
    expect download(later) == "later"
  })
}

test "a volume that's cut while an upload waits for the disk fails it, and gets no new mark" {
  with_server(() => {
    id = upload(hundred_bytes(0))
    older = bytes_of(1)
    set_disk_fault(:slow(1s))
    (reply, _) = tasks.all(
      () => try_upload("tea"),
      () => {
        wait(500ms)
        write_file(volume_path(1), older[..each(100, 169)])
      },
    )

    expect reply.status() == 500
    set_disk_fault(:ok)
    expect older.starts_with(bytes_of(1))

    write_file(volume_path(1), older)
    restart_after_kill()
    expect download(id) == hundred_bytes(0)
  })
}
