// The tests of the whole command are in scenes/, with a file for each subject. They run the real
// main against two fake storefronts, on a simulated machine.
import server/scenarios

with scenarios

// Only this file can name main.
pub fn install(settings: [Str], files: [(Str, [u8])], story: fn()) {
  scenarios.run(main, autostart: false, settings: settings, files: files, story)
}
