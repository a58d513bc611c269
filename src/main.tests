// The tests in scenes/ run the real main on a simulated machine, with a file for each subject.
import server/scenarios

pub fn with_tool(scene: fn()) { scenarios.run(main, autostart: false, scene) }
