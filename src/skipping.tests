// Compactions that are told to skip the files that expire by some time.
import tasks
import server/scenarios { Reply, move_clock, set_disk_fault, start, wait }
import ./helpers {
  change, compact, delete, download, figures, hundred_bytes, operator, restart_after_power_loss,
  server_time, sizes, try_compact, upload_hundreds, upload_until, volumes, with_default_server,
  year_2030, year_2035,
}

with scenarios

// Leaves file 0 in volume 1, to expire in 2035, and files 4 and 5 in volume 2, with no expiry.
fn two_volumes() -> List<Text> {
  ids = List.filled_by(8, number => upload_until(number, if number < 4 { year_2035 } else { none }))
  for number in [1, 2, 3, 6, 7] { delete(ids[number]) }
  expect sizes() == [(1, 691), (2, 654)]
  ids
}

fn post_grant(fields: Str) -> Reply { operator().post("/compactions", "\{{fields}}") }

test "no time, a past time and a time just before the expiry all skip nothing" {
  with_default_server(() => {
    _ = two_volumes()
    time = each(
      "",
      `, "skip_expiring_by": null`,
      `, "skip_expiring_by": "2001-01-01T00:00:00Z"`,
      `, "skip_expiring_by": "2034-12-31T23:59:59.999Z"`,
      `, "skip_expiring_by": "2035-01-01T00:59:59.999999999+01:00"`,
    )

    expect figures(post_grant(`"budget_bytes": 274` + time)) == ("[1]", 1, 137, 522)
  })
}

test "a volume whose files expire by the time is passed over, in that compaction alone" {
  with_default_server(() => {
    _ = two_volumes()
    expect volumes()[0].expires_by is some(end) and end > year_2035
    expect post_grant(`"budget_bytes": 274, "skip_expiring_by": "2035-01-01T00:00:00Z"`).body
      == `{"volumes_removed":[2],"files_moved":2,"bytes_moved":274,"bytes_recovered":348,"damaged_files":[],"unreadable_volumes":[]}`
    expect sizes() == [(1, 691), (3, 306)]
    expect figures(compact(1000, year_2035)) == ("[]", 0, 0, 0)
    expect figures(compact(1000)) == ("[1]", 1, 137, 522)
  })
}

test "a file that was changed to last longer is copied" {
  with_default_server(() => {
    ids = two_volumes()
    change(ids[0], none)
    expect figures(compact(137, year_2035)) == ("[1]", 1, 137, 591)
    expect sizes() == [(2, 791)] and download(ids[0]) == hundred_bytes(0)
  })
}

test "files that were changed to expire sooner are skipped, even after a restart" {
  with_default_server(() => {
    ids = two_volumes()
    for id in ids[4..6] { change(id, year_2030) }
    restart_after_power_loss()
    expect figures(compact(1000, year_2035)) == ("[]", 0, 0, 0)
    expect figures(compact(1000, year_2030)) == ("[1]", 1, 137, 522)
  })
}

test "a volume with nothing alive is still removed" {
  with_default_server(() => {
    delete(two_volumes()[0])
    expect figures(compact(0, year_2035)) == ("[1]", 0, 0, 728)
  })
}

test "a volume that's passed over goes on taking uploads, and is free once they've expired" {
  with_default_server(() => {
    soon = server_time() + 2s
    _ = upload_until(0, soon)
    delete(upload_until(1, soon))
    expect figures(compact(1000, year_2035)) == ("[]", 0, 0, 0)

    _ = upload_until(2, soon)
    expect sizes() == [(1, 480)]
    move_clock(3s)
    expect figures(compact(1000, year_2035)) == ("[1]", 0, 0, 480)
  })
}

test "anything that isn't a time gets 400, as does a time with no budget, and nothing is compacted" {
  with_default_server(() => {
    _ = two_volumes()
    before = volumes()
    values = [
      `""`,
      `"tomorrow"`,
      `"2035-01-01"`,
      `86400`,
      `"2035-01-01T00:00:00"`,
      `"2035-02-30T00:00:00Z"`,
      `"null"`,
      `false`,
      `[]`,
      `{}`,
    ]

    for value in values {
      refusal = post_grant(`"budget_bytes": 1000, "skip_expiring_by": ` + value)
      expect refusal.status() == 400 and refusal.text_at("field") == "skip_expiring_by"
    }

    expect post_grant(`"skip_expiring_by": "2035-01-01T00:00:00Z"`).status() == 400
    expect volumes() == before
  })
}

test "a skipped file keeps its volume, so no budget goes on the others there until it has expired" {
  with_default_server(() => {
    ids = two_volumes()
    lasting = upload_until(8, year_2035)
    change(lasting, none)

    // Without its skipped file, volume 1 would have the better ratio.
    expect figures(compact(each(274, 1000), year_2035)) == ("[2]", 2, 274, 348)
    _ = upload_until(9, year_2035)
    expect sizes() == [(1, 1002), (3, 306)]
    restart_after_power_loss()
    expect download(ids[0]) == hundred_bytes(0) and download(lasting) == hundred_bytes(8)

    move_clock(year_2035 - server_time())
    expect figures(compact(137, year_2035)) == ("[1]", 1, 137, 865)
  })
}

test "an expired file doesn't hold back its volume, and no time skips a file with no expiry" {
  with_default_server(() => {
    ids = two_volumes()
    change(ids[4], server_time() + 2s)
    move_clock(3s)

    // An upload takes these times too.
    time = each(`"9999-12-31T23:59:59-05:00"`, `"+020000-01-01T00:00:00Z"`)
    report = post_grant(`"budget_bytes": 1000, "skip_expiring_by": ` + time)
    expect figures(report) == ("[2]", 1, 137, 522)
  })
}

// Three volumes with three live files each. A compaction moves one file at each step.
fn three_volumes() -> List<Text> {
  start(["VOLUME_BYTES=500"])
  ids = upload_hundreds(12)
  for number in [0, 4, 8] { delete(ids[number]) }
  ids
}

test "the time holds for a file that's changed while the compaction runs, and a 409 doesn't alter it" {
  set_time_limit(120s)
  with_default_server(() => {
    ids = three_volumes()
    set_disk_fault(:slow(1s))

    // It's in the volume that's being emptied, or in one that's waiting.
    changed = each(3, 7)
    (report, _, _) = tasks.all(
      () => try_compact(6 * 137, year_2035),
      () => {
        wait(500ms)
        change(ids[changed], year_2035)
      },
      () => {
        wait(500ms)
        expect try_compact(1000).status() == 409
      },
    )

    set_disk_fault(:ok)
    if changed == 3 {
      expect figures(report) == ("[2]", 4, 548, 37)
      expect volumes()[0].live_files == 2
    } else {
      expect figures(report) == ("[1,3]", 6, 822, 348)
      expect volumes()[0].live_files == 3
    }

    restart_after_power_loss()
    for number, id in ids {
      expect download(id) == if number % 4 == 0 { none } else { hundred_bytes(number) }
    }
  })
}

test "a change that's undone before its volume's turn doesn't hold that volume back" {
  with_default_server(() => {
    ids = three_volumes()
    set_disk_fault(:slow(1s))
    (report, _) = tasks.all(
      () => try_compact(9 * 137, year_2035),
      () => {
        wait(500ms)
        change(ids[11], year_2035)
        change(ids[11], none)
      },
    )

    expect report.json_at("volumes_removed") == "[1,2,3]"
  })
}
