// Refuses a command line that would read a stream twice, or write over one of its own inputs.
import cli
import io

// The files that a command line names. `table` has only a session.
pub data Files {
  session: [cli.FileOrDash],
  plan: cli.FileOrDash? = none,
  policy: cli.FileOrDash? = none,
  out: Path? = none,
}

pub fn check(files: Files) {
  var plan_and_policy = List<cli.FileOrDash>()
  if files.plan is some(file) { plan_and_policy.push(file) }
  if files.policy is some(file) { plan_and_policy.push(file) }
  refuse_second_dash(files.session + plan_and_policy)

  session_stats = files.session.filter_map(stat_of)
  other_stats = plan_and_policy.filter_map(stat_of)
  stats = session_stats + other_stats
  refuse_shared_pipe(stats)
  if files.out is some(path) { refuse_saving_over_input(path, stats) }
  refuse_printing_over_input(session_stats, other_stats)
}

// Says which file or pipe an input is, however it was named.
fn stat_of(input: cli.FileOrDash) -> io.Stat? { io.stat(input.path() else "/dev/stdin") }

// A second read of standard input would find it empty.
fn refuse_second_dash(inputs: [cli.FileOrDash]) {
  if inputs.count(input => input.path() is none) > 1 {
    fail cli.invalid("repack", "only one input can be -")
  }
}

// So would a second read of a pipe, by whatever name.
fn refuse_shared_pipe(inputs: [io.Stat]) {
  pipes = inputs.filter(input => input.kind == :pipe)
  if pipes.any(pipe => pipes.count(other => other.is_same_file(pipe)) > 1) {
    fail cli.invalid("repack", "a pipe can be only one of the inputs")
  }
}

// A terminal or a socket may be both standard input and the output, and loses nothing by it.
fn refuse_saving_over_input(out: Path, inputs: [io.Stat]) {
  saved = io.stat(out) else return
  if saved.kind is not :char_device | :socket and is_among(saved, inputs) {
    fail cli.invalid("repack", "--out is one of the inputs")
  }
}

// A session can be appended to, but an empty file may be one that the shell's > has just emptied.
fn refuse_printing_over_input(session: [io.Stat], plan_and_policy: [io.Stat]) {
  printed = io.stat("/dev/stdout") else return
  if printed.kind != :file { return }
  if is_among(printed, plan_and_policy) {
    fail cli.invalid("repack", "standard output is the plan or the policy")
  }

  if printed.size == 0 and is_among(printed, session) {
    fail cli.invalid("repack", "standard output is a session file that's empty, or was emptied")
  }
}

fn is_among(file: io.Stat, inputs: [io.Stat]) -> Bool {
  inputs.any(input => input.is_same_file(file))
}
