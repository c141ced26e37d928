// These tests run the real server on a simulated network, disk and clock.
import server/scenarios { anonymous }

with scenarios

test "anyone may ask whether the service is up" {
  scenarios.run(main, () => { expect anonymous().get("/healthz").status() == 200 })
}
