// What the health check says while the disk is bad, and once it's well again.
import file_details
import server/scenarios {
  becomes_true, consistently, kill, main_host, set_disk_fault, start, wait, write_file,
}
import ./helpers {
  client, damage_first_file, delete, download, health, hundred_bytes, move_out, restart_after_kill,
  server_time, small_store, try_change, try_compact, try_upload, upload, volume_path, with_server,
}

with scenarios

fn set_writable(path: Path, is_writable: Bool) {
  (read_only, read_write) = (0b101_000_000, 0b111_000_000)
  main_host().run_function(() => {
    file_details.chmod(path, if is_writable { read_write } else { read_only }) catch e {
      expect e.reason is :missing  // A compaction can remove a read-only volume.
    }
  })
}

test "the health check fails while a volume can't be put right, and recovers by itself" {
  with_server(() => {
    ids = small_store()
    bytes = move_out(1)
    expect client().delete("/files/{ids[0]}").status() == 500
    wait(1s)
    expect consistently(10s, () => health() == 503)
    expect download(ids[4]) == hundred_bytes(4)

    write_file(volume_path(1), bytes)
    expect becomes_true(5s, () => health() == 200)
    _ = upload("tea")
    delete(ids[0])
  })
}

test "the health check fails after a start that finds a volume which can't be written" {
  with_server(() => {
    ids = small_store()
    kill()
    set_writable("data/00000001.vol", false)
    start([])
    expect health() == 503 and download(ids[0]) == hundred_bytes(0)

    set_writable("data/00000001.vol", true)
    expect becomes_true(5s, () => health() == 200)
    delete(ids[0])
  })
}

test "a start on a disk that can't sync serves downloads, and fails the health check" {
  with_server(() => {
    ids = small_store()
    kill()
    set_disk_fault(:error)
    start([])
    expect health() == 503 and download(ids[0]) == hundred_bytes(0)

    set_disk_fault(:ok)
    expect becomes_true(5s, () => health() == 200)
    delete(ids[0])
  })
}

test "the recovery from a bad start is in time with many volumes on a slow disk" {
  set_time_limit(120s)
  with_server(() => {
    for _ in 0..100 { _ = upload("x".repeat(400)) }
    kill()
    set_disk_fault(:error)
    start([])
    expect health() == 503

    set_disk_fault(:slow(50ms))
    expect becomes_true(5s, () => health() == 200)
  })
}

type Fault =
  | volume_missing
  | volume_read_only
  | folder_read_only
  | syncs_fail
  | disk_full
  | little_room
  | file_damaged

type Attempt = upload | upload_to_new_volume | deletion | change | compaction | restart

// Any fault in a single volume is in volume 1.
fn with_fault(fault: Fault, scene: fn()) {
  match fault {
    :volume_missing => {
      bytes = move_out(1)
      scene()
      write_file(volume_path(1), bytes)
    }
    :volume_read_only | :folder_read_only => {
      path: Path = if fault is :volume_read_only { "data/00000001.vol" } else { "data" }
      set_writable(path, false)
      scene()
      set_writable(path, true)
    }
    :syncs_fail | :disk_full => {
      set_disk_fault(if fault is :syncs_fail { :error } else { :full }, optional: true)
      scene()
      set_disk_fault(:ok)
    }
    :little_room => {
      main_host().edit_disk(disk => disk.free_bytes = 1 << 20)
      scene()
      main_host().edit_disk(disk => disk.free_bytes = 1 << 30)
    }
    :file_damaged => {
      damage_first_file(volume: 1)
      scene()
    }
  }
}

test "whatever meets a bad disk, the health check says whether all changes are refused" {
  set_time_limit(120s)
  with_server(() => {
    ids = small_store()
    _ = upload("This leaves a volume open.")
    (fault, attempt) = (each(Fault.all), each(Attempt.all))
    with_fault(fault, () => {
      match attempt {
        :upload => _ = try_upload("tea")
        :upload_to_new_volume => _ = try_upload("tea", 1h)
        :deletion => _ = client().delete("/files/{ids[0]}")
        :change => _ = try_change(ids[0], server_time() + 1h)
        :compaction => _ = try_compact(137)
        :restart => { restart_after_kill() }
      }

      wait(1s)
      status = health()
      upload_works = try_upload("tea").status() == 201
      deletion_works = client().delete("/files/{ids[4]}").status() == 204

      expected = if upload_works or deletion_works { 200 } else { 503 }

      // An upload, a change or a compaction that lacks room writes nothing, so it leaves nothing to
      // put right.
      wrote_nothing = fault is :disk_full and attempt is not :deletion | :restart
      expect status == if wrote_nothing { 200 } else { expected }
      wait(1s)
      expect health() == expected and download(ids[5]) == hundred_bytes(5)
    })

    wait(4s)
    expect health() == 200
    _ = upload("tea")
    delete(ids[5])
  })
}

test "a stream of uploads that are refused for lack of room doesn't put off the recovery" {
  with_server(() => {
    ids = small_store()
    with_fault(:volume_missing, () => {
      expect client().delete("/files/{ids[0]}").status() == 500
      expect health() == 503
    })

    with_fault(:little_room, () => {
      for _ in 0..40 {
        expect try_upload("tea").status() == 507
        wait(100ms)
      }

      expect health() == 200
    })
  })
}
