// A scene runs the real main on a simulated network and clock, so a wait takes no time and a race
// can be repeated. The scenes on each subject are in scenes/.
import server/scenarios { close }
import ./scenes/wire { send }

pub fn with_server(scenario: fn()) { scenarios.run(main, settings: ["--port", "8090"], scenario) }

const readme: [u8] = embed "../README.md"

test "README.md's sessions run as shown, each on a new connection" with scenarios {
  with_server(() => {
    for section in readme.utf8_lossy().split_text("\n## ") {
      shown = section.lines().filter_map(line => line.strip_prefix("    "))
      requests = shown.filter_map(line => line.strip_prefix("> "))
      expect requests.flat_map(request => send("a", [copy request]))
        == shown.filter(line => line.starts_with("\{")).map(line => copy line)
      if not requests.is_empty() { close("a") }
    }
  })
}
