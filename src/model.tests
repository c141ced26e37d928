// Compares the server with a plain list of files, which knows nothing about volumes, and with a
// model of the volumes, which says what each listing and each compaction's report has to be.
import json
import random
import server/scenarios { main_host, move_clock }
import ./helpers {
  client, compact, delete, download, expiry_in, flip_byte, info, restart_after_kill,
  restart_after_power_loss, server_time, try_change, try_compact, upload, volume_path, volumes,
  with_server,
}
import ./model_volumes { ModelDisk, ModelReport }

with scenarios

table Lifetime | span: Duration? {
  brief        | 90m
  long         | 270m
  lasting      | none
}

table Budget | bytes: Int {
  nothing    | 0
  small      | 150
  middling   | 400
  ample      | 100_000
}

type Action =
  | add(size: u8, lifetime: Lifetime)
  | remove(which: u8)
  | change(which: u8, lifetime: Lifetime)
  | damage(which: u8)
  | pass_an_hour
  | tidy(Budget)
  | tidy_skipping(budget: Budget, by_expiry_of: u8)
  | tidy_with_unreadable_volumes(budget: Budget, which: u8)
  | crash
  | cut_power

type Actions = List<Action> where it.size <= 24

data ModelFile {
  id: Text,
  content: Text,
  expires_at: Moment?,
  is_deleted: Bool = false,
  is_damaged: Bool = false,
}

fn ModelFile.is_there(self, now: Moment) -> Bool {
  not @is_deleted and not (@expires_at is some(expiry) and expiry <= now)
}

fn add_file(edit model: List<ModelFile>, edit disk: ModelDisk, size: u8, lifetime: Lifetime) {
  content = "{model.size}".pad_end(size)
  expires_at = lifetime.span.map(span => server_time() + span)
  id = upload(content, lifetime.span)
  disk.add(id, content.size, expires_at)
  model.push(ModelFile { id, content, expires_at })
}

fn change_file(edit file: ModelFile, edit disk: ModelDisk, lifetime: Lifetime) {
  expires_at = lifetime.span.map(span => server_time() + span)
  reply = try_change(file.id, expires_at)
  if not file.is_there(server_time()) {
    expect reply.status() == 404
    return
  }

  expect expiry_in(reply) == expires_at and reply.int_at("size") == file.content.size
  if expires_at != file.expires_at { disk.change(file.id, expires_at) }
  file.expires_at = expires_at
}

fn compare_with_models(actions: [Action]) {
  with_server(() => {
    var model = List<ModelFile>(), disk = ModelDisk.new()
    for lifetime in Lifetime.all {
      for _ in 0..2 { add_file(edit model, edit disk, 60, lifetime) }
    }

    for action in actions {
      match action {
        :add(size, lifetime) => add_file(edit model, edit disk, size, lifetime)
        :remove(which) => {
          at = Int(which) % model.size
          delete(model[at].id)
          disk.delete(model[at].id)
          model[at].is_deleted = true
        }
        :change(which, lifetime) =>
          change_file(edit model[Int(which) % model.size], edit disk, lifetime)
        :damage(which) => {
          at = Int(which) % model.size
          if disk.damage(model[at].id, server_time()) is some((volume, offset)) {
            flip_byte(volume, offset)
            model[at].is_damaged = true
          }
        }
        :pass_an_hour => move_clock(1h)
        :tidy(budget) => {
          expected = disk.compact(budget.bytes, server_time())
          expect json.decode_strict<ModelReport>(compact(budget.bytes).body) == expected
          if budget is :ample {
            expect volumes().count(volume => volume.dead_bytes > 0) <= expected.damaged_files.size
          }
        }
        :tidy_skipping(budget, which) => {
          time = model[Int(which) % model.size].expires_at
          expected = disk.compact(budget.bytes, server_time(), skip_by: time)
          expect json.decode_strict<ModelReport>(compact(budget.bytes, time).body) == expected
        }
        :tidy_with_unreadable_volumes(budget, which) => {
          unreadable =
            disk.full_volumes_in_use(server_time()).filter(number => number % 2 == which % 2)
          expected = disk.compact(budget.bytes, server_time(), unreadable)
          main_host().edit_disk(real => real.denied = unreadable.map(volume_path))
          expect json.decode_strict<ModelReport>(try_compact(budget.bytes).body) == expected
          main_host().edit_disk(real => real.denied = [])
        }
        :crash => {
          restart_after_kill()
          disk.restart()
        }
        :cut_power => {
          restart_after_power_loss()
          disk.restart()
        }
      }

      now = server_time()
      there = model.filter(file => file.is_there(now))
      listed = volumes()
      expect listed == disk.listing(now)
      expect listed.sum(volume => volume.live_files) == there.size
      expect listed.sum(volume => volume.live_bytes) == there.sum(file => file.content.size)
    }

    for file in model {
      if file.is_there(server_time()) {
        expect expiry_in(info(file.id)) == file.expires_at
      } else {
        expect info(file.id).status() == 404
      }

      if file.is_damaged and file.is_there(server_time()) {
        expect client().get("/files/{file.id}").text_at("error") == "damaged"
      } else {
        expect download(file.id) == if file.is_there(server_time()) { file.content } else { none }
      }
    }
  })
}

test "the server agrees with a plain list of files, and a model of the volumes" (actions: Actions) {
  set_time_limit(120s)
  compare_with_models(actions)
}

// Generated runs are short, so their compactions seldom have more than one volume to choose from.
test "it agrees with them over a long run, where volumes compete for the budget" (seed: u8) {
  set_time_limit(120s)
  var rng = random.new(seed), actions = List<Action>()
  for _ in 0..4 {
    for _ in 0..10 {
      actions.push(:add(u8(rng.below(150)), Lifetime.all[rng.below(3)]))
    }

    for _ in 0..7 { actions.push(:remove(u8(rng.below(256)))) }
    actions.push([Action.pass_an_hour, :crash, :cut_power][rng.below(3)])
    actions.push(:tidy([Budget.small, :middling][rng.below(2)]))
  }

  compare_with_models(actions)
}

test "it agrees with them where some of the volumes that compete have to stay" (seed: u8) {
  set_time_limit(120s)
  var rng = random.new(seed), actions = List<Action>()
  for _ in 0..2 {
    for _ in 0..14 {
      actions.push(:add(u8(rng.below(100)), Lifetime.all[rng.below(3)]))
    }

    for _ in 0..12 { actions.push(:remove(u8(rng.below(256)))) }
    for _ in 0..4 { actions.push(:damage(u8(rng.below(256)))) }
    actions.push(:tidy_with_unreadable_volumes(:middling, u8(rng.below(2))))
    actions.push(:tidy(Budget.all[rng.below(4)]))
    actions.push([Action.pass_an_hour, :crash, :cut_power][rng.below(3)])
  }

  compare_with_models(actions)
}

test "it agrees with them where expiries change, even those of files with several copies" (
  seed: u8,
) {
  set_time_limit(120s)
  var rng = random.new(seed), actions = List<Action>()
  for _ in 0..4 {
    for _ in 0..3 {
      actions.push(:add(u8(rng.below(100)), Lifetime.all[rng.below(3)]))
    }

    actions.push(:damage(u8(rng.below(256))))
    for _ in 0..7 {
      actions.push(:change(u8(rng.below(256)), Lifetime.all[rng.below(3)]))
    }

    actions.push(:remove(u8(rng.below(256))))
    actions.push(:pass_an_hour)
    actions.push([Action.pass_an_hour, :crash, :cut_power][rng.below(3)])
    actions.push(:tidy(Budget.all[rng.below(4)]))
  }

  compare_with_models(actions + [:cut_power])
}

test "it agrees with them where compactions skip files, even when they choose again" (seed: u8) {
  set_time_limit(120s)
  var rng = random.new(seed), actions = List<Action>()
  for _ in 0..3 {
    for _ in 0..7 {
      actions.push(:add(u8(rng.below(100)), Lifetime.all[rng.below(3)]))
    }

    for _ in 0..4 { actions.push(:remove(u8(rng.below(256)))) }
    for _ in 0..3 {
      actions.push(:change(u8(rng.below(256)), Lifetime.all[rng.below(3)]))
    }

    actions.push(:damage(u8(rng.below(256))))
    for budget in [Budget.middling, :ample] {
      actions.push(:tidy_skipping(budget, u8(rng.below(256))))
    }

    actions.push([Action.pass_an_hour, :crash, :cut_power][rng.below(3)])
  }

  compare_with_models(actions)
}
