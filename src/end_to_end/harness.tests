// What the tests in this folder share. They run the real main on a simulated machine.
import server/scenarios { CommandResult }
import /src/budget { Memory }
import /src/main

// A simulated machine has no memory to measure. The scripts in test/ try the real thing.
pub locked type FakeMemory { pub bytes: Int = 0 }

pub fn FakeMemory.hold(edit self, bytes: Int) { @bytes = bytes }

pub FakeMemory is Memory {
  fn bytes_held(self) -> Int? { @bytes }
}

// The machine starts with a blank 4 by 4 grid, in a file named blank.
pub fn with_tool(scene: fn()) {
  scenarios.run(main.main, autostart: false, files: [("blank", "....\n....\n....\n....\n")], scene)
}

pub fn answer(stdout: Str) -> CommandResult { CommandResult { stdout } }

pub fn refusal(exit_code: u8, message: Str) -> CommandResult {
  CommandResult { exit_code, stderr: "loops: {message}\n" }
}

// Each has one loop. The first takes a depth of 8, and no depth solves the second.
pub const deep = "0....12\n..0.3..\n.0.3...\n..0....\n..3.13.\n....121\n3.0....\n"
pub const too_deep = "...2.\n.313.\n1....\n2.3.2\n.....\n"
