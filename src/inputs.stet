// Reads the session, the plan and the policy, and names the file in any refusal.
import cli
import io
import ./decode
import ./neighbors
import ./policies { Policy }
import ./policy_text
import ./route_text
import ./routes { Table }
import ./sessions { Session, Terms }

// A file was read, but what it says can't be used.
pub data Refusal { reason: Text }

Refusal is Shown {
  fn text(self) -> Text { @reason }
}

pub fn Refusal.of_file(file: cli.FileOrDash, reason: Str) -> Refusal {
  Refusal { reason: "{file.text()}: {reason}" }
}

fn read_input(file: cli.FileOrDash) -> List<u8> { io.reader_or_stdin(file.path()).read_all() }

// A saved session begins with a byte that's never part of UTF-8 text.
fn play(edit session: Session, contents: [u8]) {
  if contents.first() == decode.marker[0] {
    decode.play(edit session, contents)
  } else {
    text = contents.utf8() else fail Refusal { reason: "it's neither BGP messages nor text" }
    route_text.play(edit session, text)
  }
}

pub fn read_session(files: [cli.FileOrDash]) -> (Session, Terms) {
  claim if succeeds {
    result.0.stage == :established(result.1) and result.0.opens.size == 2
  }

  var session = Session()
  for file in files {
    contents = read_input(file)
    play(edit session, contents) catch e { fail Refusal.of_file(file, "{e}") }
  }

  terms = session.terms() catch problem { fail Refusal { reason: problem.message } }
  (session, terms)
}

fn read_text(file: cli.FileOrDash) -> Text {
  read_input(file).into_text() else fail Refusal.of_file(file, "it isn't text")
}

pub fn read_plan(file: cli.FileOrDash) -> Table {
  text = read_text(file)
  route_text.parse_table(text) catch e { fail Refusal.of_file(file, "{e}") }
}

// A policy is refused if it's not for the neighbor that the session is with.
pub fn read_policy(file: cli.FileOrDash, session: Session) -> Policy {
  text = read_text(file)
  found = policy_text.parse(text) catch e { fail Refusal.of_file(file, "{e}") }
  policy = found else fail Refusal.of_file(file, "it has no `internal` or `external N` line")
  neighbors.check_opens(policy.neighbor, session.opens) catch e {
    fail Refusal.of_file(file, "{e}")
  }

  policy
}
