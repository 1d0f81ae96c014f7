// Opens a small store that an earlier version wrote, and expects the replies that it gave, byte for
// byte. Its people are made up, and its one account has a slip, a meaning and a ruling.
import exec
import io
import ./built { signed_in, start }

const old_store = embed "old_data/store/"
const old_reports: [u8] = embed "old_data/reports.json"
const old_interview: [u8] = embed "old_data/interview.json"

fn main() {
  io.make_folders("data")
  for (name, bytes) in old_store { io.save("data/{name}", bytes) }

  server = start()
  if signed_in("/login", "chair").get("/testimony").full_body() != old_reports {
    panic("the reports have changed")
  }

  if signed_in("/login", "amina").get("/interviews/2026-03-20/hill").full_body() != old_interview {
    panic("the interview has changed")
  }

  _ = exec.stop(server, :term, 10s)
}
