// Reading a serial port or another character device.
import server/scenarios { CommandResult, read_file, run_command, write_file }
import ../model
import ../samples
import ./helpers { any_options_for, with_tool }

with scenarios

type DeviceSource = named | followed | redirected | terminal

// Runs the tool on a device that gives the capture and then reports an end.
fn run_on_device(source: DeviceSource, options: Str, capture: [u8]) -> CommandResult {
  write_file("/dev/ttyS0", capture)
  match source {
    :named => run_command("{options} /dev/ttyS0")
    :followed => run_command("{options} -f /dev/ttyS0")
    :redirected => {
      // The simulated /dev/stdin isn't linked to the input, but it's a device like all of /dev.
      write_file("/dev/stdin", "")
      run_command(options, input: capture)
    }
    :terminal => run_command(options, input: capture, has_terminal: true)
  }
}

test "a device's end is only a success before its first byte" (source: DeviceSource, size: u8) {
  with_tool(() => {
    markers = samples.any_markers()
    capture = samples.any_capture(size % 30)
    save = each("", "--save table.txt")
    result = run_on_device(source, "{any_options_for(markers)} {save}", capture)
    expect result.stdout == model.output(markers, capture)
    if save != "" { expect read_file("table.txt") == result.stdout }
    expect result.exit_code == if capture.is_empty() { 0 } else { 2 }
    expect result.stderr.contains("the device stopped giving input") == not capture.is_empty()
  })
}
