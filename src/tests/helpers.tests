// What the tests in this folder share. They run the real main on a simulated machine.
import shlex
import sim
import system
import server/scenarios { CommandResult }
import ../main
import ../markers { Marker }

// The usual markers, for tests that bring their own capture.
pub const kernel_options = "-b U-Boot -p 'Kernel panic' -r login:"

// A night with every outcome: its options, its markers, its capture and its table.
pub const night_options = "-b U-Boot -p Oops --hang lockup -r login:"

pub const night_markers: List<Marker> = [
  Marker { kind: :banner, text: "U-Boot" },
  Marker { kind: :panic, text: "Oops" },
  Marker { kind: :hang, text: "lockup" },
  Marker { kind: :ready, text: "login:" },
]

pub const night = """
  noise
  U-Boot
  [    0.000000] Linux
  [    4.250000] init
  login: [    9.500000] Oops
  U-Boot
  [    0.100000] Linux
  [    1.300000] Oops
  U-Boot
  [   22.000000] soft lockup
  U-Boot
  logi
  """

pub const night_table = """
  ATTEMPT       START         END       ELAPSED  OUTCOME             SEEN
        1           6          81     9.500000s  ready               banner "U-Boot", ready "login:" at 54, panic "Oops" at 76
        2          81         129     1.200000s  panicked            banner "U-Boot", panic "Oops" at 124
        3         129         163     0.000000s  reset before ready  banner "U-Boot", hang "lockup" at 156
        4         163         174             -  still running       banner "U-Boot"

  4 attempts in 174 bytes: 1 ready, 1 panicked, 1 reset before ready, 1 still running (1 with a hang string)
  pending: ready "login:" at 170, cut off after 4 of its 6 bytes

  """

// What an earlier run left at PATH.
pub const old_table = "ATTEMPT       START\n{"a row from last night\n".repeat(20)}"

pub const closed_output = "bootsplit: the table is incomplete: \"standard output\": it's closed\n"

// The machine begins with the capture night.log, and the folder logs.
pub fn with_tool(scene: fn()) {
  scenarios.run(main.main, autostart: false, files: [("night.log", night), ("logs/a", "")], scene)
}

pub fn refusal(message: Str) -> CommandResult {
  CommandResult { exit_code: 2, stderr: "bootsplit: {message}\n" }
}

pub fn result_of(process: scenarios.HostProcess) -> CommandResult {
  exit_code = process.wait_for_exit(1m) else panic("the tool should have ended")
  CommandResult { exit_code, stdout: process.stdout(), stderr: process.stderr() }
}

// In `run`, this many calls to the disk succeed, and the next fails. Asking a file's size doesn't
// count.
pub fn with_disk_failing_after(calls: Int, run: fn() -> CommandResult) -> CommandResult {
  scenarios.main_host().edit_disk(disk => { disk.failing_calls = [calls] })
  result = run()
  scenarios.main_host().edit_disk(disk => { disk.failing_calls = [] })
  result
}

// Spells the markers as options, by long and short names. The kinds are mixed together, with each
// kind's markers still in order, and some are then given again.
pub fn any_options_for(markers: [Marker]) -> Text {
  var left = copy markers, given = List<Marker>()
  while not left.is_empty() {
    kind = sim.one_of(left).kind
    given.push(left.remove(left.find_where(marker => marker.kind == kind) else panic("it's there")))
    if Sim.below(4) == 0 { given.push(sim.one_of(given)) }
  }

  given
    .map(marker => {
      name = match marker.kind {
        :banner => sim.one_of(["-b ", "--banner ", "--banner="])
        :panic => sim.one_of(["-p ", "--panic ", "--panic="])
        :hang => sim.one_of(["--hang ", "--hang="])
        :ready => sim.one_of(["-r ", "--ready ", "--ready="])
        :stage => sim.one_of(["-s ", "--stage ", "--stage="])
      }

      "{name}{shlex.join([system.decode_file_name(marker.text)])}"
    })
    .join(" ")
}
