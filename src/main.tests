// Starts the real server on a simulated network, disk and clock. The tests that run it are in
// scenes/, with a file for each subject.
import server/scenarios { count_writes_containing, run_command, start }

with scenarios

const admin_settings: List<Text> = ["ADMIN_NAME=root", "ADMIN_PASSWORD=root password"]

pub fn with_server(scene: fn()) { scenarios.run(main, settings: admin_settings, scene) }

pub fn with_down_after(seconds: Int, scene: fn()) {
  scenarios.run(main, settings: admin_settings + ["DOWN_AFTER_SECONDS={seconds}"], scene)
}

// The scene can run `program` on the server's disk, with `run_command`.
pub fn with_other_program(program: concurrent fn(Str) -> u8, autostart: Bool, scene: fn()) {
  scenarios.run(main, autostart, settings: admin_settings, other_programs: program, scene)
}

test "a bad wait stops the server before it touches its data" {
  scenarios.run(main, autostart: false, settings: admin_settings, () => {
    for value in ["0", "86401", "soon", "-5", "1.5", "5s", ""] {
      ended = run_command("DOWN_AFTER_SECONDS={value}")
      expect ended.exit_code == 2 and ended.stderr.contains("DOWN_AFTER_SECONDS")
    }

    expect count_writes_containing("root") == 0
    start(["DOWN_AFTER_SECONDS=1"])
    expect count_writes_containing("root") > 0
  })
}
