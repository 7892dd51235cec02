// Each scene is with the other tests of its subject, and scenes.tests has their helpers.
import server/scenarios

// Every scene starts here, since only this file can name main.
pub fn run_relay(tokens: Text, scene: fn()) {
  scenarios.run(main, settings: ["--listen", "127.0.0.1:8090", tokens], scene)
}
