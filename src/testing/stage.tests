// Runs the real main on a simulated network and clock, with a studio file and tokens.
import server/scenarios
import ../main

pub const studio_file = """
  \{
    "on_air": [0],
    "people": [
      \{ "id": 0, "name": "air", "role": "broadcast" },
      \{ "id": 1, "name": "ann", "role": "host" },
      \{ "id": 2, "name": "bob", "role": "host" },
      \{ "id": 3, "name": "gus", "role": "guest" },
      \{ "id": 4, "name": "pat", "role": "producer" },
      \{ "id": 5, "name": "sam", "role": "producer" }
    ]
  }
  """

// Circuit 0 is on air, 1 is the crew's, and 2 is for waiting guests.
pub fn file_with_waiting_guest() -> Text {
  studio_file.replace(`"gus"`, `"gus", "talk": [2], "listen": [0, 2]`)
}

pub fn file_with_guest_and_pat_off_air() -> Text {
  file_with_waiting_guest().replace(`"pat"`, `"pat", "talk": [1, 2]`)
}

pub fn file_with_guest_on_air() -> Text {
  studio_file.replace(`"gus"`, `"gus", "talk": [0, 2], "listen": [0, 2]`)
}

pub fn token_of(name: Str) -> Text { "{name}-0123456789abcdef" }

pub fn tokens_setting() -> Text {
  pairs = ["air", "ann", "bob", "gus", "pat", "sam"].map(name => "{name}:{token_of(name)}")
  "TOKENS={pairs.join(",")}"
}

pub fn with_server(file: Str = studio_file, scenario: fn()) {
  scenarios.run(
    main.main,
    settings: ["--listen", "127.0.0.1:8090", "--studio", "studio.json", tokens_setting()],
    files: [("studio.json", file)],
    scenario,
  )
}
