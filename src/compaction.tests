import runtime
import tasks
import server/scenarios { Reply, checkpoint, main_host, move_clock, set_disk_fault, start, wait }
import ./helpers {
  client, compact, content_of, damage_first_file, delete, download, figures, hundred_bytes,
  move_out, operator, restart_after_kill, restart_after_power_loss, sizes, small_store, try_compact,
  upload, upload_hundreds, volume_path, volumes, with_default_server, with_server,
}

with scenarios

fn upload_many(count: Int) -> List<Text> {
  List.filled_by(count, number => upload(content_of(number)))
}

test "the budget goes to the volumes that recover the most per byte" {
  with_server(() => {
    ids = upload_many(12)
    deleted = [0, 4, 5, 6, 8, 9]  // The volumes keep three, one and two files.
    for number in deleted { delete(ids[number]) }

    expect compact(99).json_at("volumes_removed") == "[]"
    expect compact(599).body
      == `{"volumes_removed":[2,3],"files_moved":3,"bytes_moved":300,"bytes_recovered":717,"damaged_files":[],"unreadable_volumes":[]}`
    expect compact(300).json_at("volumes_removed") == "[1]"
    expect compact(1_000_000).int_at("bytes_moved") == 0

    restart_after_power_loss()
    for number, id in ids {
      expect download(id) == if deleted.has(number) { none } else { content_of(number) }
    }
  })
}

test "the gain is negative if the survivors go to many smaller volumes" {
  with_default_server(() => {
    ids = upload_hundreds(4)
    delete(upload(""))
    expect sizes() == [(1, 654)]

    start(["VOLUME_BYTES=100"])
    expect figures(compact(1000)) == ("[1]", 4, 548, -22)
    expect sizes() == [(2, 169), (3, 169), (4, 169), (5, 169)]
    for number, id in ids { expect download(id) == hundred_bytes(number) }
  })
}

test "a volume whose files have all expired goes for nothing" {
  with_server(() => {
    _ = upload("brief", 30m)
    kept = upload("kept")
    expect compact(0).json_at("volumes_removed") == "[]"

    move_clock(30m)
    expect compact(0).json_at("volumes_removed") == "[1]"
    expect download(kept) == "kept"
  })
}

test "a survivor keeps its expiry and its group" {
  with_server(() => {
    survivor = upload("survivor", 30m)
    delete(upload("deleted", 30m))
    group = volumes()[0].expires_by
    expect compact(1000).int_at("files_moved") == 1
    expect volumes().map(volume => volume.expires_by) == [group]
    expect download(survivor) == "survivor"

    move_clock(30m)
    expect download(survivor) is none
  })
}

test "a damaged file keeps its volume until it's deleted" {
  with_server(() => {
    ids = upload_many(4)
    delete(ids[3])
    damage_first_file(volume: 1)
    report = compact(1000)
    expect report.text_at("damaged_files.0") == ids[0] and report.json_at("volumes_removed") == "[]"
    expect download(ids[1]) == content_of(1)

    // The others now have two copies each, and removing the newer volume mustn't revive one.
    delete(ids[1])
    delete(ids[2])
    expect compact(0).json_at("volumes_removed") == "[2]"
    restart_after_kill()
    expect download(ids[1]) is none and download(ids[2]) is none

    delete(ids[0])
    expect compact(0).json_at("volumes_removed") == "[1]" and volumes().is_empty()
  })
}

test "a volume that can't be read doesn't keep the others from being compacted" {
  with_server(() => {
    ids = upload_many(8)
    for number in [0, 1, 4] { delete(ids[number]) }  // So volume 1 has the better ratio.

    main_host().edit_disk(disk => disk.denied = [volume_path(1)])
    report = try_compact(1000)
    expect report.status() == 200 and report.json_at("volumes_removed") == "[2]"
    expect report.json_at("unreadable_volumes") == "[1]" and report.json_at("damaged_files") == "[]"

    main_host().edit_disk(disk => disk.denied = [])
    expect compact(1000).json_at("volumes_removed") == "[1]"
    for number in [2, 3, 5, 6, 7] { expect download(ids[number]) == content_of(number) }
  })
}

fn is_only_damaged_file(report: Reply, id: Str) -> Bool {
  report.int_at("damaged_files.size") == 1 and report.text_at("damaged_files.0") == id
}

test "a damaged volume's share of the budget passes to the others" {
  with_server(() => {
    ids = small_store()
    expect volumes().map(volume => volume.size) == [691, 654]
    damage_first_file(volume: 1)

    short = compact(273)
    expect figures(short) == ("[]", 0, 0, 0) and is_only_damaged_file(short, ids[0])
    enough = compact(300)
    expect figures(enough) == ("[2]", 2, 274, 348) and is_only_damaged_file(enough, ids[0])
    for number in [4, 5] { expect download(ids[number]) == hundred_bytes(number) }
    expect client().get("/healthz").status() == 200
  })
}

test "an unreadable volume's share of the budget passes to the others" {
  with_server(() => {
    _ = small_store()
    _ = move_out(1)
    report = try_compact(300)
    expect figures(report) == ("[2]", 2, 274, 348)
    expect report.json_at("unreadable_volumes") == "[1]" and report.json_at("damaged_files") == "[]"
  })
}

test "a damaged volume's sound files are moved, and are its share of the budget" {
  with_server(() => {
    ids = small_store(deleted: [2, 3, 6, 7])
    damage_first_file(volume: 1)
    budget = each(411, 410)
    report = compact(budget)
    expect figures(report)
      == if budget == 411 { ("[2]", 3, 411, 211) } else { ("[]", 1, 137, -169) }
    expect is_only_damaged_file(report, ids[0])
  })
}

test "a share of the budget that passes on goes to the best volume, and not to one chosen earlier" {
  with_server(() => {
    _ = small_store()
    _ = upload(hundred_bytes(8))
    delete(upload("x"))
    expect volumes()[2].size == 244
    damage_first_file(volume: 1)

    report = compact(300)
    expect report.json_at("volumes_removed") == "[2]" and report.int_at("bytes_moved") == 274
    expect volumes().any(volume => volume.number == 3)
  })
}

test "a volume that took a damaged one's survivor is judged by what it costs by then" {
  with_server(() => {
    ids = upload_many(7)
    for number in [2, 3, 6] { delete(ids[number]) }
    damage_first_file(volume: 1)

    // Volume 2 cost 200 at the start, but costs 300 when 299 are left.
    expect figures(compact(399)) == ("[]", 1, 100, -100)
    for number in [1, 4, 5] { expect download(ids[number]) == content_of(number) }
  })
}

test "a volume that there's no room to copy is passed over and logged, and its share passes on" {
  with_server(() => {
    // Volumes 1 and 2 recover more per byte than volume 3, but cost far more. Volume 4 is empty.
    start(["VOLUME_BYTES=100000"])
    kept = [40_000, 45_000, 100].map(size => {
      id = upload("x".repeat(size))
      delete(upload("x".repeat(if size == 100 { 10 } else { 90_000 })))
      id
    })

    delete(upload("brief", 30m))
    before = volumes()
    main_host().edit_disk(disk => disk.free_bytes = 30_000)
    since = checkpoint()
    expect figures(compact(each(45_037, 1_000_000))) == ("[4,3]", 1, 137, 32 + 5 + 74 + 10 + 74)
    expect volumes()[..2] == before[..2]
    for number in [1, 2] {
      expect since.was_logged("passing over volume {number}: the disk")
    }

    main_host().edit_disk(disk => disk.free_bytes = 100_000)
    expect compact(1_000_000).json_at("volumes_removed") == "[1,2]"
    expect kept.map(id => download(id)?.size) == [40_000, 45_000, 100]
  })
}

test "a volume that was chosen and then lacked room is logged once, and takes no more uploads" {
  with_default_server(() => {
    delete(upload_hundreds(2)[1])
    main_host().edit_disk(disk => disk.free_bytes = 4096)
    since = checkpoint()
    expect figures(compact(1000)) == ("[]", 0, 0, 0)
    expect since.log_lines().count(line => line.contains("passing over volume 1")) == 1

    main_host().edit_disk(disk => disk.free_bytes = 1 << 30)
    _ = upload(hundred_bytes(2))
    expect sizes() == [(1, 343), (2, 169)]
    expect figures(compact(1000)) == ("[1]", 1, 137, 206) and sizes() == [(2, 306)]
  })
}

test "a compaction that lacks memory passes volumes over too, and removes those with nothing alive" {
  with_server(() => {
    ids = small_store(deleted: [0, 1, 2, 3, 6, 7])
    since = checkpoint()
    runtime.simulate_memory_shortage(true)
    expect figures(compact(1000)) == ("[1]", 0, 0, 728)
    expect since.was_logged("passing over volume 2: there's too little memory")

    runtime.simulate_memory_shortage(false)
    expect figures(compact(1000)) == ("[2]", 2, 274, 348)
    for number in [4, 5] { expect download(ids[number]) == hundred_bytes(number) }
  })
}

test "when the clock moves during a compaction, choosing again drops no file early" {
  with_server(() => {
    _ = small_store(deleted: [2, 3, 6, 7])
    damage_first_file(volume: 1)
    earlier = upload("earlier", 30m)
    jump = each(2h, -2h)
    set_disk_fault(:slow(1s))
    (report, meanwhile) = tasks.all(
      () => try_compact(411),
      () => {
        wait(500ms)
        move_clock(jump)
        upload("meanwhile", 30m)
      },
    )

    expect report.json_at("volumes_removed") == "[2]" and download(meanwhile) == "meanwhile"
    move_clock(jump * -1)
    expect download(earlier) == "earlier"
  })
}

test "only an operator compacts, with a budget that makes sense" {
  with_server(() => {
    expect client().post("/compactions", `{"budget_bytes":1}`).status() == 403
    for bad in [`{}`, `{"budget_bytes":-1}`, `{"budget_bytes":1.5}`] {
      expect operator().post("/compactions", bad).status() == 400
    }
  })
}

test "one compaction runs at a time" {
  with_server(() => {
    delete(upload_many(4)[0])
    set_disk_fault(:slow(1s))
    expect tasks.map_index(2, _ => try_compact(1000).status()).sorted() == [200, 409]
  })
}
