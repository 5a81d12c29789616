// The repack command. Only this module touches files and streams.
import cli
import io
import system
import ./decode
import ./route_text
import ./sessions { Session, Terms }

// Shows what a BGP neighbor has been told, and what it must be told to reach a planned table.
data Options { command: Command }

type Command =
  | table(sessions: SessionFiles)  // print the routes that a session leaves the neighbor with

// The files of one session, in order.
type SessionFiles = List<cli.FileOrDash> where it.size > 0

Options is cli.Cli { command as "COMMAND" }

// A file was read, but what it says can't be used.
data Refusal { reason: Text }

Refusal is Shown {
  fn text(self) -> Text { @reason }
}

fn read_file(file: cli.FileOrDash) -> List<u8> { io.reader_or_stdin(file.path()).read_all() }

// A saved session begins with a byte that's never part of UTF-8 text.
fn play(edit session: Session, contents: [u8]) {
  if contents.first() == decode.marker[0] {
    decode.play(edit session, contents)
  } else {
    text = contents.utf8() else fail Refusal { reason: "it's neither BGP messages nor text" }
    route_text.play(edit session, text)
  }
}

fn read_session(files: SessionFiles) -> (Session, Terms) {
  var session = Session()
  for file in files {
    contents = read_file(file)
    play(edit session, contents) catch e { fail Refusal { reason: "{file.text()}: {e}" } }
  }

  terms = session.terms() catch problem { fail Refusal { reason: problem.message } }
  (session, terms)
}

fn print_table(files: SessionFiles) {
  (session, terms) = read_session(files)
  io.with_stdout(add => {
    add("# {session.table.size.with_noun("route", "routes")}; {terms}\n")
    route_text.print_table(session.table, add)
  })
}

fn main() -> u8 {
  options = cli.read<Options>("repack") catch e { return cli.report(e) }
  match options.command {
    :table(files) => print_table(files)
  } catch failure {
    return match failure {
      Refusal(refusal) => io.report(1, "repack: {system.unquoted_line(refusal.reason)}")
      io.Error(error) => io.report(2, "repack: {error}")
    }
  }

  0
}
