// The tests in scenes/ run the real main on a simulated machine, with a file for each subject.
// Their helpers are there too, in machine.tests, matches.tests, full_size.tests and reels.tests.
import server/scenarios

pub fn on_empty_disk(scene: fn()) { scenarios.run(main, autostart: false, scene) }
