// Helpers for the tests that run the real server on a simulated network, disk and clock.
import server/scenarios { TestClient, as_user }
import ./main

const tokens: List<Text> = [
  "ADMIN_TOKENS=aki:aki-0123456789abcdef",
  "DISPATCHER_TOKENS=dai:dai-0123456789abcdef",
  "STAFF_TOKENS=sho:sho-0123456789abcdef",
]

pub fn with_server(scene: fn()) { scenarios.run(main.main, settings: tokens, scene) }

pub fn holder_of(name: Str, token: Str) -> TestClient {
  as_user(name).with_header("authorization", "Bearer {token}")
}

pub fn admin() -> TestClient { holder_of("aki", "aki-0123456789abcdef") }
pub fn dispatcher() -> TestClient { holder_of("dai", "dai-0123456789abcdef") }
pub fn staff() -> TestClient { holder_of("sho", "sho-0123456789abcdef") }
