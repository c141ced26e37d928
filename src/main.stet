// An HTTP service that keeps small files in a few large volumes.

import io
import settings
import system
import tasks
import server/auth
import server/config
import server/http
import server/mailbox
import ./catalog { Catalog, Index }
import ./compaction { Compaction }
import ./disk { Damaged, VolumeFolder }
import ./health { Health }
import ./routes
import ./store { Store }
import ./writer { Requests }

const default_volume_size = 256 << 20
const operator_role = 1

// The store's claims are about these functions, so nothing may change the index or a volume without
// going through them.
claim never uses Index.apply except [store.open, store.append]
claim never uses VolumeFolder.append except [store.append]
claim never uses store.append except [Store.commit]
claim never uses Store.add_files except [Store.upload, Compaction.move_files]
claim never uses Index.remove_volume except [Store.remove_volume]
claim never uses Index.add_volume except [store.open, Store.volume_for]
claim never uses VolumeFolder.create except [Store.volume_for]
claim never uses VolumeFolder.remove except [Store.settle]
claim never uses Health.set_stuck except [Store.settle]

// Every call has to go through both of these, and one list of the two would allow either alone. The
// first tells the health check how it went, and the second cuts a volume to the index's size.
claim never uses VolumeFolder.settle except [Store.settle]
claim never uses VolumeFolder.settle except [store.settle_volume]

claim never uses files except [
  files.read,
  store.open,
  io.sync,
  VolumeFolder.create,
  VolumeFolder.append,
  VolumeFolder.settle,
  VolumeFolder.remove,
]

// No route, even one that's added later, asks for a change before its query has been checked.
claim before routes.ask(request) inside http.run_route {
  request is :list_volumes or routes.refuse_unknown_params returned _
}

data Tokens { clients: config.Tokens, operators: config.Tokens }

fn sign_in(tokens: Tokens, request: http.SignInRequest) -> auth.SignIn<Text> {
  if auth.verify_token(request.bearer(), tokens.operators) is some(proof) {
    return auth.by_proof(proof, operator_role)
  }

  auth.by_token(request.bearer(), tokens.clients)
}

fn open_store(folder: VolumeFolder, volume_size: Size) -> (Store, Catalog) {
  store.open(folder, volume_size) catch e {
    match e {
      Damaged(damage) => fail config.exit_error(4, "{damage}")
      io.Error { reason: :busy, .. } =>
        fail config.exit_error(3, "another server has the data open")
      io.Error(problem) => fail problem.error()
    }
  }
}

fn main() {
  system.private_file_modes()  // so that this machine's other users can't read what it saves
  host = settings.host("HOST") else "127.0.0.1"
  port = settings.port("PORT") else 8080
  folder = VolumeFolder { path: settings.path("DATA") else "data" }
  volume_size = settings.int("VOLUME_BYTES", min: 100, max: 4 << 30) else default_volume_size
  tokens = Tokens {
    clients: config.tokens_from_env("CLIENT_TOKENS"),
    operators: config.tokens_from_env("OPERATOR_TOKENS"),
  }

  http_config = http.Config { max_body: 65_536, staff_role: operator_role }
  http_config.validate(host)

  var (store, index) = open_store(folder, volume_size)
  with Index = take index, Requests = mailbox.new(), settings.Given = settings.give(folder) {
    store.try_to_settle()
    (_, failure) = tasks.race(
      () => writer.run(edit store),
      () => {
        http.serve(
          host,
          port,
          http_config,
          request => sign_in(tokens, request),
          http.coded_errors,
          routes.add_routes,
        ) catch e {
          return some(e)
        }

        none
      },
    )

    if failure is some(problem) { fail problem }
  }
}
