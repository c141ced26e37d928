// Seeing and changing a file's expiry.
import server/scenarios { move_clock }
import ./helpers { delete, info, try_upload, upload }
import ./main

with scenarios

fn with_server(scene: fn()) {
  settings = helpers.usual_settings.filter(setting => not setting.starts_with("VOLUME_BYTES"))
  scenarios.run(main.main, settings: settings, scene)
}

test "a file's info is what its upload said" {
  with_server(() => {
    for lifetime in [some(1h), some(1h + 1us), none] {
      uploaded = try_upload("tea", lifetime)
      reply = info(uploaded.text_at("id"))
      expect reply.status() == 200 and reply.body == uploaded.body
    }
  })
}

test "an unknown, deleted or expired file has no info" {
  with_server(() => {
    (deleted, expired) = (upload("deleted"), upload("expired", 1h))
    delete(deleted)
    move_clock(1h)
    for id in ["00000000-0000-4000-8000-000000000000", "tea", deleted, expired] {
      expect info(id).status() == 404
    }
  })
}
