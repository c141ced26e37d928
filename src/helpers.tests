// What the scenes share.
import server/scenarios { Reply, TestClient, as_user, checkpoint }

const client_token = "client-token-0123456789"

// A volume fills up after about eight small files.
pub const usual_settings: [Str] = ["CLIENT_TOKENS=app:{client_token}", "VOLUME_BYTES=400"]

pub fn client() -> TestClient {
  as_user("app").with_header("authorization", "Bearer {client_token}")
}

pub fn server_time() -> Moment { Moment.from_ms(checkpoint().at) }

pub fn try_upload(content: [u8], lifetime: Duration? = none) -> Reply {
  query = if lifetime is some(span) { "?expires_at={server_time() + span}" } else { "" }
  client().call_with_bytes("POST", "/files{query}", content)
}

// Returns the new file's id.
pub fn upload(content: [u8], lifetime: Duration? = none) -> Text {
  reply = try_upload(content, lifetime)
  expect reply.status() == 201
  reply.text_at("id")
}

// Returns none for a 404.
pub fn download(id: Str) -> Text? {
  reply = client().get("/files/{id}")
  if reply.status() == 404 { return none }
  expect reply.status() == 200
  reply.body
}

pub fn delete(id: Str) { expect client().delete("/files/{id}").status() == 204 }
