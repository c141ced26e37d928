// An HTTP service that keeps small files in a few large volumes.

import settings
import system
import server/auth
import server/http

fn main() {
  system.private_file_modes()  // so that this machine's other users can't read what it saves
  host = settings.host("HOST") else "127.0.0.1"
  port = settings.port("PORT") else 8080
  http.serve(host, port, http.Config {}, auth.no_sign_in, http.coded_errors, router => {
    router.health("/healthz", () => true)
  })
}
