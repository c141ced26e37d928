// What the health check says while the disk is bad, and once it's well again.
import file_details
import server/scenarios {
  anonymous, becomes_true, consistently, kill, main_host, set_disk_fault, start, wait, write_file,
}
import ./helpers {
  client, delete, download, hundred_bytes, move_out, small_store, try_upload, upload, volume_path,
}
import ./main

with scenarios

fn with_server(scene: fn()) {
  scenarios.run(main.main, settings: helpers.usual_settings, scene)
}

fn health() -> Int { anonymous().get("/healthz").status() }

fn set_writable(path: Path, is_writable: Bool) {
  (read_only, read_write) = (0b101_000_000, 0b111_000_000)
  main_host().run_function(() => {
    file_details.chmod(path, if is_writable { read_write } else { read_only }) catch _ {
      panic("the path is there")
    }
  })
}

test "the health check fails while a volume can't be put right, and recovers by itself" {
  with_server(() => {
    ids = small_store()
    bytes = move_out(1)
    expect client().delete("/files/{ids[0]}").status() == 500
    wait(1s)
    expect consistently(10s, () => health() == 503)
    expect download(ids[4]) == hundred_bytes(4)

    write_file(volume_path(1), bytes)
    expect becomes_true(5s, () => health() == 200)
    _ = upload("tea")
    delete(ids[0])
  })
}

test "the health check fails after a start that finds a volume which can't be written" {
  with_server(() => {
    ids = small_store()
    kill()
    set_writable("data/00000001.vol", false)
    start([])
    expect health() == 503 and download(ids[0]) == hundred_bytes(0)

    set_writable("data/00000001.vol", true)
    expect becomes_true(5s, () => health() == 200)
    delete(ids[0])
  })
}

test "a start on a disk that can't sync serves downloads, and fails the health check" {
  with_server(() => {
    ids = small_store()
    kill()
    set_disk_fault(:error)
    start([])
    expect health() == 503 and download(ids[0]) == hundred_bytes(0)

    set_disk_fault(:ok)
    expect becomes_true(5s, () => health() == 200)
    delete(ids[0])
  })
}
