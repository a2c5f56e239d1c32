// Which file standard output is, so that it can be told apart from the capture and from PATH.
import io

// This is none on a system that has no /dev/stdout. It can fail, as for a path of over 4 KiB, so
// only ask when the answer could refuse the run.
pub fn stat() -> io.Stat? {
  claim if succeeds { last io.stat(_) returned found and found == result }

  io.stat("/dev/stdout")
}
