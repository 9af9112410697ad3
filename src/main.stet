// waveforms --port PORT
//
// Draws the waveforms of edited tracks for a workstation on this machine. README.md describes the
// protocol.
import cli
import cores
import net
import tasks
import server/listener
import ./crew { Board, Crew }
import ./studio { Shared }
import ./talk
import ./upload { Intake, OpenPages }

// One core serves every socket, and more helpers than this would only wait for it.
const max_helpers = 7

locked port Threads = cores.Crew<Int>

data Options is cli.Cli {
  port: net.Port,  // where to listen, on this machine
}

// The exit code is 2 for a bad option, and 1 for any other failure.
fn main() {
  Options { port } = cli.read<Options>("waveforms")
  cores.use_huge_pages()  // Faults on small pages would take longer than the rest of an upload.
  with Shared = studio.new(),
      Crew = Board(),
      Intake = OpenPages(),
      Threads = cores.Crew<Int>.new() {
    cores.with_threads(
      Threads,
      () => {
        for number in 0..min(cores.count() - 1, max_helpers) {
          if Threads.start(number) { Crew.count_helper() }
        }

        has_listened = listener.serve(
          "127.0.0.1",
          port,
          talk.options,
          number => Console.line("listening on 127.0.0.1:{number}"),
          connection => talk.handle_connection(edit connection),
          talk.send_goodbye,
        )
        if not has_listened { tasks.quit(1) }
        Crew.close()
      },
      _ => crew.help(),
    )
  }
}
