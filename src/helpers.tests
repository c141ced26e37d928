// What the scenes share.
import json { Json }
import server/scenarios {
  Reply, TestClient, anonymous, as_user, checkpoint, kill, power_loss, read_file_bytes, remove_file,
  start, write_file,
}
import ./main

const data_folder = "data"
const client_token = "client-token-0123456789"
const operator_token = "operator-token-0123456789"

pub const year_2030 = Moment.from_seconds(1_893_456_000)
pub const year_2035 = Moment.from_seconds(2_051_222_400)
pub const year_2040 = Moment.from_seconds(2_208_988_800)

const required_settings: List<Text> = [
  "CLIENT_TOKENS=app:{client_token}",
  "OPERATOR_TOKENS=olga:{operator_token}",
  "DATA={data_folder}",
]

// Runs a scene on a server whose volumes fill up after about eight small files.
pub fn with_server(scene: fn()) {
  scenarios.run(main.main, settings: required_settings + ["VOLUME_BYTES=400"], scene)
}

// Runs a scene on a server with the default settings, whose volumes no scene fills.
pub fn with_default_server(scene: fn()) {
  scenarios.run(main.main, settings: required_settings, scene)
}

pub fn restart_after_kill() {
  kill()
  start([])
}

// Unlike a kill, this loses what wasn't synced.
pub fn restart_after_power_loss() {
  power_loss()
  start([])
}

pub fn client() -> TestClient {
  as_user("app").with_header("authorization", "Bearer {client_token}")
}

pub fn operator() -> TestClient {
  as_user("olga").with_header("authorization", "Bearer {operator_token}")
}

pub fn health() -> Int { anonymous().get("/healthz").status() }

pub fn server_time() -> Moment { Moment.from_ms(checkpoint().at) }

pub fn try_upload(content: [u8], lifetime: Duration? = none) -> Reply {
  query = if lifetime is some(span) { "?expires_at={server_time() + span}" } else { "" }
  client().call_with_bytes("POST", "/files{query}", content)
}

// Returns the new file's id.
pub fn upload(content: [u8], lifetime: Duration? = none) -> Text {
  reply = try_upload(content, lifetime)
  expect reply.status() == 201
  reply.text_at("id")
}

// Uploads `hundred_bytes(number)`, and returns its id.
pub fn upload_until(number: Int, expires_at: Moment?) -> Text {
  upload(hundred_bytes(number), expires_at.map(end => end - server_time()))
}

// Returns none for a 404.
pub fn download(id: Str) -> Text? {
  reply = client().get("/files/{id}")
  if reply.status() == 404 { return none }
  expect reply.status() == 200
  reply.body
}

pub fn info(id: Str) -> Reply { client().get("/files/{id}/info") }

data Expiry { expires_at: Moment? }
Expiry is Json { writes_null = true }

// Reads the expiry from a reply that describes a file.
pub fn expiry_in(reply: Reply) -> Moment? {
  expect reply.status() == 200
  (json.try_decode<Expiry>(reply.body) else panic("the reply has the wrong shape")).expires_at
}

pub fn try_change(id: Str, expires_at: Moment?) -> Reply {
  client().patch("/files/{id}", json.encode(Expiry { expires_at }))
}

pub fn change(id: Str, expires_at: Moment?) {
  expect expiry_in(try_change(id, expires_at)) == expires_at
}

pub fn delete(id: Str) { expect client().delete("/files/{id}").status() == 204 }

pub data Listed is Json {
  number: Int,
  expires_by: Moment?,
  size: Int,
  live_files: Int,
  live_bytes: Int,
  dead_bytes: Int,
  bookkeeping_bytes: Int,
}

pub fn volume_path(number: Int) -> Text { "{data_folder}/{number.zero_pad(8)}.vol" }

// Lists the volumes, and checks that each one's bytes add up to the size of its file.
pub fn volumes() -> List<Listed> {
  listed = json.decode<List<Listed>>(operator().get("/volumes").json_at("volumes")) catch e {
    panic("the list of volumes has the wrong shape")
  }

  for volume in listed {
    expect volume.live_bytes + volume.dead_bytes + volume.bookkeeping_bytes == volume.size
    expect read_file_bytes(volume_path(volume.number))?.size == volume.size
  }

  listed
}

// Each volume's number and size.
pub fn sizes() -> List<(Int, Int)> { volumes().map(volume => (volume.number, volume.size)) }

pub fn total_size() -> Int { volumes().sum(volume => volume.size) }

data Grant is Json { budget_bytes: Int, skip_expiring_by: Moment? }

pub fn try_compact(budget: Int, skip_expiring_by: Moment? = none) -> Reply {
  operator().post("/compactions", json.encode(Grant { budget_bytes: budget, skip_expiring_by }))
}

// Returns the report, once it's been checked against the budget and the disk.
pub fn compact(budget: Int, skip_expiring_by: Moment? = none) -> Reply {
  (before, size_before) = (volumes(), total_size())
  report = try_compact(budget, skip_expiring_by)
  expect report.status() == 200
  expect report.int_at("bytes_moved") <= budget
  expect report.int_at("bytes_recovered") == size_before - total_size()

  after = volumes()
  for volume in before {
    is_listed = after.any(kept => kept.number == volume.number)
    expect is_listed == (read_file_bytes(volume_path(volume.number)) is not none)
  }

  report
}

pub fn figures(report: Reply) -> (Text, Int, Int, Int) {
  (
    report.json_at("volumes_removed"),
    report.int_at("files_moved"),
    report.int_at("bytes_moved"),
    report.int_at("bytes_recovered"),
  )
}

pub fn bytes_of(volume: Int) -> List<u8> {
  read_file_bytes(volume_path(volume)) else panic("there's no such volume")
}

pub fn flip_byte(volume: Int, at: Int) {
  var bytes = bytes_of(volume)
  bytes[at] ^= 1
  write_file(volume_path(volume), bytes)
}

// Changes the first byte of that file's content, which follows the volume's header of 32 bytes and
// the record's of 37. A start doesn't notice, but the file can't be downloaded or moved.
pub fn damage_first_file(volume: Int) { flip_byte(volume, 32 + 37) }

// Takes a volume out of the folder, and returns its bytes.
pub fn move_out(volume: Int) -> List<u8> {
  bytes = bytes_of(volume)
  remove_file(volume_path(volume))
  bytes
}

pub fn hundred_bytes(number: Int) -> Text { number.zero_pad(100) }

pub fn upload_hundreds(count: Size) -> List<Text> {
  List.filled_by(count, number => upload(hundred_bytes(number)))
}

// With its header this makes a record of 100 bytes. Under `with_server`, four of those fill a
// volume, and a compaction moves one at each step.
pub fn content_of(number: Int) -> Text { number.zero_pad(63) }

// Puts files 0 to 3 in volume 1 and files 4 to 7 in volume 2, and deletes some. Each costs 137
// bytes to move.
pub fn small_store(deleted: [Int] = [1, 2, 3, 6, 7]) -> List<Text> {
  start(["VOLUME_BYTES=500"])
  ids = upload_hundreds(8)
  for number in deleted { delete(ids[number]) }
  ids
}
