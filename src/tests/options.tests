// Which options are accepted, and which are refused.
import shlex
import system
import server/scenarios { run_command }
import ./helpers { kernel_options, refusal, with_tool }

with scenarios

test "markers that make no sense are refused" {
  with_tool(() => {
    expect run_command("-r ok").stderr.contains("at least one --banner is required")
    expect run_command("--banner=").stderr.contains("can't be empty")
    expect run_command(each("-r ok", "--banner=")).exit_code == 2
    expect run_command("-b x -p ok -r ok") == refusal(`panic "ok" is also a ready string`)
    expect run_command("-b x --stage=").stderr.contains("can't be empty")
    expect run_command("{kernel_options} -s login:", input: "U-Boot\nlogin:\n")
      == refusal(`ready "login:" is also a stage string`)
  })
}

test "markers that would need over 4 GB of tables are refused" {
  with_tool(() => {
    every_byte = system.decode_file_name(List.filled_by(255, i => u8(i + 1)))
    expect run_command(shlex.join(["-b", every_byte.repeat(17_000)]))
      == refusal("the markers are too long to search for")
  })
}

test "a marker of any kind may have any bytes that an argument can" (drawn: List<u8>) {
  with_tool(() => {
    tail = drawn.filter(byte => byte != 0)
    typed = system.decode_file_name(tail)
    options = shlex.join(["-bB{typed}", "-pP{typed}", "--hang=H{typed}", "-rR{typed}"])
    capture = ["B", "P", "B", "H", "R"].flat_map(letter => concat([letter, tail, [u8(0)]]))
    expect run_command(options, input: capture).stdout.ends_with(
      ": 1 ready, 1 panicked, 0 reset before ready, 0 still running (1 with a hang string)\n"
    )
  })
}

test "only a file can be followed" {
  with_tool(() => {
    result = run_command(each("-b x --follow", "-b x --follow -"), input: each("", "U-Boot\n"))
    expect result.exit_code == 2 and result.stderr.contains("--follow needs a FILE")
    expect result.stdout == ""
    expect run_command("-b x --follow logs") == refusal(`"logs": it's a folder`)
  })
}

test "a dash or an empty PATH is a wrong option" {
  with_tool(() => {
    result =
      run_command("-b U-Boot {each("--save -", "--save=-", "--save ''", "--save=")} night.log")
    expect result.exit_code == 2 and result.stdout == "" and result.stderr.contains("--save")
  })
}
