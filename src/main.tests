// Runs the real main on a simulated network, disk and clock, for the tests in scenes/.
import server/scenarios
import ./scenes/helpers { sign_in_studio, studio_token }

const server_settings: List<Text> = [
  "--listen",
  "127.0.0.1:8090",
  "STUDIO_TOKENS=builder:{studio_token}",
]

// Starts the server, signs in the connection named "studio", and runs the scenario.
pub fn with_server(scenario: fn()) {
  scenarios.run(main, settings: server_settings.map(setting => setting[..]), () => {
    sign_in_studio()
    scenario()
  })
}

// Unlike one that `main` starts, this server shares its waiting lines with the test.
pub fn with_limits(limits: listener.Options, scenario: fn()) {
  scenarios.run(
    () => {
      run(limits) catch e { panic("{e}") }
      0
    },
    settings: server_settings.map(setting => setting[..]),
    () => scenario(),
  )
}
