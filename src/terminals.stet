// Finds out whether a standard stream is a terminal that could stop the server.
import exec { Exec }
import unix { FileInfo, Stream, Terminal }

pub table StandardStream | stream: Stream | path: Path    | title: LogLine {
  output                 | :output        | "/dev/stdout" | "standard output"
  log                    | :error         | "/dev/stderr" | "standard error"
}

// The runtime avoids waiting for a terminal by opening it again. If it can't, a write to a full one
// blocks every task. Ask before `serving.begin`, after which no terminal can be opened by its path.
pub fn StandardStream.is_blocking_terminal(self) -> Bool {
  Terminal.is_terminal(@stream)
    and (is_dev_tty(@path) or Exec.open_stream(@path, :writes) is not :ok(_))
}

// The runtime never opens this one again. These are its numbers on Linux.
fn is_dev_tty(path: Path) -> Bool {
  FileInfo.stat(:path(path), follow: true) is :ok(device)
    and device.major == 5
    and device.minor == 0
}
