// Compares the server with a plain list of files, which knows nothing about volumes.
import server/scenarios { kill, move_clock, power_loss, start }
import ./helpers { compact, delete, download, server_time, upload, volumes }
import ./main

with scenarios

table Lifetime | span: Duration? {
  brief        | 90m
  long         | 270m
  lasting      | none
}

table Budget | bytes: Int {
  nothing    | 0
  small      | 150
  ample      | 100_000
}

type Action =
  | add(size: u8, lifetime: Lifetime)
  | remove(which: u8)
  | pass_an_hour
  | tidy(Budget)
  | crash
  | cut_power

type Actions = List<Action> where it.size <= 24

data ModelFile { id: Text, content: Text, expires_at: Moment?, is_deleted: Bool = false }

fn ModelFile.is_there(self, now: Moment) -> Bool {
  not @is_deleted and not (@expires_at is some(expiry) and expiry <= now)
}

fn add_file(edit model: List<ModelFile>, size: u8, lifetime: Lifetime) {
  content = "{model.size}".pad_end(size)
  expires_at = lifetime.span.map(span => server_time() + span)
  model.push(ModelFile { id: upload(content, lifetime.span), content, expires_at })
}

test "the server agrees with a plain list of files" (actions: Actions) {
  set_time_limit(120s)
  scenarios.run(main.main, settings: helpers.usual_settings, () => {
    var model = List<ModelFile>()
    for lifetime in Lifetime.all {
      for _ in 0..2 { add_file(edit model, 60, lifetime) }
    }

    for action in actions {
      match action {
        :add(size, lifetime) => add_file(edit model, size, lifetime)
        :remove(which) => {
          at = Int(which) % model.size
          delete(model[at].id)
          model[at].is_deleted = true
        }
        :pass_an_hour => move_clock(1h)
        :tidy(budget) => {
          _ = compact(budget.bytes)
          if budget is :ample { expect volumes().all(volume => volume.dead_bytes == 0) }
        }
        :crash => {
          kill()
          start([])
        }
        :cut_power => {
          power_loss()
          start([])
        }
      }

      now = server_time()
      there = model.filter(file => file.is_there(now))
      listed = volumes()
      expect listed.sum(volume => volume.live_files) == there.size
      expect listed.sum(volume => volume.live_bytes) == there.sum(file => file.content.size)
    }

    for file in model {
      expect download(file.id) == if file.is_there(server_time()) { file.content } else { none }
    }
  })
}
