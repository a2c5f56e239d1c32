// The options, and the markers that they ask for.
import cli
import system
import ./markers { Kind, Marker, Markers }
import ./problems

// A marker as std/cli gives it, with any bytes that aren't UTF-8 escaped.
type Argument = Text where system.raw_name_bytes(it).size > 0, "can't be empty"

// Splits a serial console capture into boot attempts, and says how each one ended. Each TEXT is
// matched exactly, and each of those options can be given many times.
pub data Options {
  file: cli.FileOrDash?,    // the capture, or else standard input
  banners: List<Argument>,  // a bootloader banner, which begins an attempt
  panics: List<Argument>,   // a string that shows a panic
  hangs: List<Argument>,    // a string that shows a hang
  readies: List<Argument>,  // a string that shows that the board is ready
  // a string that a boot prints on its way, in boot order (implies --times)
  stages: List<Argument>,
  times: Bool,      // say how long each boot took
  follow: Bool,     // keep reading FILE as it grows, until Ctrl-C
  save: cli.File?,  // write the table to PATH too, in place of any table that's there
}
  where banners.size > 0, "at least one --banner is required",
    not follow or (file is some(named) and named.file() is not none), "--follow needs a FILE"

Options is cli.Cli {
  file as "FILE",
  banners as "-b --banner TEXT",
  panics as "-p --panic TEXT",
  hangs as "--hang TEXT",
  readies as "-r --ready TEXT",
  stages as "-s --stage TEXT",
  times as "-t --times",
  follow as "-f --follow",
  save as "--save PATH"
}

spec fn Options.texts_of(self, kind: Kind) -> [Argument] {
  match kind {
    :banner => @banners
    :panic => @panics
    :hang => @hangs
    :ready => @readies
    :stage => @stages
  }
}

// The marker is the bytes that were typed for an option of its kind.
spec fn is_typed_as(marker: Marker, kind: Kind, text: Str) -> Bool {
  marker.kind == kind and marker.text == system.raw_name_bytes(text)
}

// The markers are just the ones that were typed.
pub spec fn Options.lists(self, markers: [Marker]) -> Bool {
  (every marker in markers {
    any text in @texts_of(marker.kind) { is_typed_as(marker, marker.kind, text) }
  })
    and every kind: Kind {
      every text in @texts_of(kind) {
        any marker in markers { is_typed_as(marker, kind, text) }
      }
    }
}

// Each stage among the markers was first typed before the ones that follow it were.
pub spec fn Options.orders(self, markers: [Marker]) -> Bool {
  every j in 0..markers.size {
    every i in 0..j {
      every at in 0..@stages.size {
        if markers[i].kind is :stage and is_typed_as(markers[j], :stage, @stages[at]) {
          any earlier in 0..at { is_typed_as(markers[i], :stage, @stages[earlier]) }
        }
      }
    }
  }
}

fn typed_marker(kind: Kind, text: Argument) -> Marker {
  Marker { kind, text: system.raw_name_bytes(text) }
}

pub fn markers_from(options: Options) -> Markers {
  claim if succeeds { options.lists(result.list) }
  claim if succeeds { options.orders(result.list) }

  // The only reasons to refuse markers are those of `Markers.new`, for the ones that were typed.
  claim before Markers.new(given) { options.lists(given) }
  claim fails == (Markers.new failed _)

  given = options.banners.map(text => typed_marker(:banner, text))
    + options.panics.map(text => typed_marker(:panic, text))
    + options.hangs.map(text => typed_marker(:hang, text))
    + options.readies.map(text => typed_marker(:ready, text))
    + options.stages.map(text => typed_marker(:stage, text))

  // The stages come last, in the order that they were typed.
  spec first = given.size - options.stages.size
  prove every at in 0..first { given[at].kind is not :stage }
  prove every at in 0..options.stages.size {
    is_typed_as(given[first + at], :stage, options.stages[at])
  }

  Markers.new(given) catch e {
    fail match e {
      markers.Conflict(both) => problems.conflicting_markers(both)
      markers.TooLarge(_) => problems.oversized_markers()
    }
  }
}
