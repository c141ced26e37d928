// A volume that's cut short, or replaced by an older copy, while the server runs.
import server/scenarios {
  anonymous, becomes_true, checkpoint, kill, read_file_bytes, start, wait, write_file,
}
import ./helpers {
  client, delete, download, hundred_bytes, move_out, try_change, try_compact, try_upload, upload,
  volume_path,
}
import ./main

with scenarios

fn with_server(scene: fn()) {
  scenarios.run(main.main, settings: helpers.usual_settings, scene)
}

fn health() -> Int { anonymous().get("/healthz").status() }

fn bytes_of(volume: Int) -> List<u8> {
  read_file_bytes(volume_path(volume)) else panic("there's no such volume")
}

fn restart() {
  kill()
  start([])
}

test "a volume that's been cut short takes no upload, until the whole of it is back" {
  with_server(() => {
    var ids = List.filled_by(2, number => upload(hundred_bytes(number)))
    whole = bytes_of(1)
    write_file(volume_path(1), whole[..100])
    expect try_upload(hundred_bytes(2)).status() == 500
    expect becomes_true(5s, () => health() == 503) and bytes_of(1) == whole[..100]

    write_file(volume_path(1), whole)
    expect becomes_true(5s, () => health() == 200)
    ids.push(upload(hundred_bytes(2)))
    expect bytes_of(1).size == 443

    restart()
    for number, id in ids { expect download(id) == hundred_bytes(number) }
  })
}

test "an older copy that's put in a volume's place takes no deletion or change" {
  with_server(() => {
    id = upload(hundred_bytes(0))
    older = bytes_of(1)
    expect older.size == 169
    _ = upload(hundred_bytes(1))
    write_file(volume_path(1), older)

    reply = if each(true, false) {
      client().delete("/files/{id}")
    } else {
      try_change(id, Moment.from_seconds(2_051_222_400))  // 2035
    }

    expect reply.status() == 500
    wait(1s)
    expect bytes_of(1) == older

    restart()
    expect download(id) == hundred_bytes(0)
  })
}

test "a compaction moves no file into a volume that's been cut short" {
  with_server(() => {
    start(["VOLUME_BYTES=500"])
    ids = List.filled_by(5, number => upload(hundred_bytes(number)))
    for id in ids[1..4] { delete(id) }
    expect (bytes_of(1).size, bytes_of(2).size) == (691, 169)

    write_file(volume_path(2), bytes_of(2)[..100])
    expect try_compact(1000).status() == 500
    expect (bytes_of(1).size, bytes_of(2).size) == (691, 100)

    kill()
    _ = move_out(2)
    start([])
    expect download(ids[0]) == hundred_bytes(0)
  })
}
