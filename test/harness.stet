// What the scripts here and in slow/ share. They find the built server in PROGRAM, and a free port
// in PORT.
import exec
import net
import settings

pub type Server { pub readonly port: net.Port, process: exec.Child }

pub fn command_for(port: net.Port, flags: [Text] = []) -> exec.Command {
  program = Env.get("PROGRAM") else panic("PROGRAM isn't set")
  var args: List<Text> = ["--listen", "127.0.0.1:{port}"]
  args.extend(flags)
  exec.any_program(program, args)
}

// Returns once the server is listening.
pub fn Server.start(flags: [Text] = [], variables: [exec.EnvVar] = []) -> Server {
  port = settings.port("PORT") else panic("PORT isn't set")
  start = exec.Start { output: :pipe, error: :inherit, settings: variables }
  :started(process) =
    exec.start(command_for(port, flags), start) else panic("the server didn't start")
  if Exec.stream(process, :output)?.next() is none { panic("the server didn't start") }
  Server { port, process }
}

pub fn Server.stop(self) {
  if exec.stop(@process, :term, 10s) is not :exited(0) { panic("the server didn't stop cleanly") }
}

// Returns all that was heard, up to the wanted text.
pub fn read_until(client: net.Conn, wanted: Str) -> Text {
  heard = read_until_or_hang_up(client, wanted)
  if not heard.contains(wanted) { panic("the server hung up on a guest who was reading") }
  heard
}

// The same, but the end of the connection may come first.
pub fn read_until_or_hang_up(client: net.Conn, wanted: Str) -> Text {
  var heard = ""
  while not heard.contains(wanted) {
    bytes = client.next() else break
    heard.add(bytes.utf8_lossy())
  }

  heard
}
