// The tests of the whole program are in scenes/, with a file for each subject. They run the real
// main on a simulated machine, and what several of them share is in scenes/helpers/.
import server/scenarios

// Runs a scene on a machine that has the program and an empty disk.
pub fn on_machine(scene: fn()) { scenarios.run(main, autostart: false, scene) }
