// What the scenario tests share. They run the real server on a simulated network, disk and clock.
import server/scenarios { TestClient, as_user }
import ./main

pub fn with_server(scene: fn()) {
  tokens = "EDITOR_TOKENS=ann:[REDACTED]ann,bo:[REDACTED]bo"
  scenarios.run(main.main, settings: [tokens], scene)
}

pub fn editor(name: Str = "ann") -> TestClient {
  as_user(name).with_header("authorization", "Bearer [REDACTED]{name}")
}

pub fn set_reuse(form: Str, seconds: Int) {
  expect editor().put("/forms/{form}", "\{\"reuse_seconds\":{seconds}}").status() == 200
}

// Returns the new version's id.
pub fn add_draft(form: Str, file: Str, content: Str) -> Text {
  editor().post("/forms/{form}/files/{file}", content, :text).text_at("id")
}
