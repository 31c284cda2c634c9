// The pseudo-terminal that a simulator prints to.
//
// C's stdio holds back output to a pipe, but sends each line to a terminal at once. The one that
// exec offers would also be the simulator's controlling terminal, and then the kernel would send
// SIGHUP to its helpers as soon as it exited. So the tuner opens one itself.
import exec
import net
import system

// It's wide so that nothing wraps its lines to fit.
const rows = 24
const columns = 4096

// The tuner keeps both ends open, so `reader` never ends, whatever a trial closes.
pub data Pty { reader: net.Conn, writer: net.Conn }

// The simulated machine in the tests has no terminals of this kind, so they provide pipes.
pub port Ptys {
  open() -> ok(Pty) | failed(system.FsError)
}

type SystemPtys {}

SystemPtys is Ptys {
  fn open(self) -> Ptys.open {
    match Exec.open_terminal(rows, columns) {
      :ok(reader, writer) => :ok(Pty { reader, writer })
      :failed(cause) => :failed(cause)
    }
  }
}

default Ptys = SystemPtys {}

// Returns what has been printed so far, up to `max_bytes`, without waiting.
pub fn Pty.read(self, max_bytes: Size) -> List<u8> {
  var bytes = List<u8>()
  while Net.read_some(@reader, edit bytes, max_bytes - bytes.size) is :ok(count) and count > 0 {}
  bytes
}
