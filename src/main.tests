// How the program ends. The tests of its commands and options are in end_to_end/.
import server/scenarios { start_command }
import ./budget { Memory }
import ./end_to_end/harness { FakeMemory, with_tool }

with Memory = FakeMemory {}

test "a reader that goes away ends the tool with 141" with scenarios {
  with_tool(() => {
    process = start_command("count blank")
    process.close_output()
    expect process.wait_for_exit(1m) == 141
  })
}
