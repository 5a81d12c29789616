// The repack command. Only this module writes, and only inputs and file_checks look at other files.
must only panic explicitly

part main_claims

import cli
import io
import system
import ./block_lists { BlockList }
import ./blocks { Block }
import ./decode
import ./encode { Draft }
import ./file_checks { Files }
import ./inputs { Refusal, read_plan, read_policy, read_session }
import ./leaving
import ./neighbors { agrees_with, joins_two_networks }
import ./policies { Policy }
import ./policy_text
import ./repack
import ./route_text
import ./routes { Table }
import ./sessions { Session, Terms }

// Nothing is saved or printed once a reader has found damage.
claim before io.with_stdout(_) { is_undamaged() }
claim before io.save_or_print(_, _) { is_undamaged() }

// Nothing is read until the files have been checked.
claim before inputs.read_input(_) { file_checks.check returned _ }

// There's no other way to write.
claim never uses files except [files.read, save]
claim never uses save except [diff]
claim never uses Stdout except [io.with_stdout, save, cli.read, cli.report]

// Shows what a BGP neighbor has been told, and what it must be told to reach a planned table.
data Options { command: Command }

type Command =
  | table(sessions: SessionFiles)       // print the routes that a session leaves the neighbor with
  | diff(sessions: SessionFiles, Diff)  // list or save the messages that take it to a planned table

data Diff {
  plan: cli.FileOrDash,     // the planned table
  policy: cli.FileOrDash?,  // the rules that choose and rewrite the plan's routes for this neighbor
  leave: List<Text>,        // leave these blocks as the neighbor holds them, as in 0.0.0.0/0:32-32
  out: cli.FileOrDash?,     // write the messages here as BGP bytes, and don't list them
  as4_path: Bool,           // on a two-byte session, send four-byte numbers in AS4_PATH
  // accept a plan with no routes, or none that the policy accepts, which withdraws everything
  allow_empty_plan: Bool,
}

// The files of one session, in order.
type SessionFiles = List<cli.FileOrDash> where it.size > 0

Options is cli.Cli { command as "COMMAND" }
Diff is cli.Cli { leave as "--leave LIST", out as "-o --out" }

fn print_table(files: SessionFiles) {
  file_checks.check(Files { session: files })
  (session, terms) = read_session(files)
  io.with_stdout(add => {
    add("# {session.table.size.with_noun("route", "routes")}; {terms}\n")
    route_text.print_table(session.table, add)
  })
}

// Every `--leave` counts, since dropping one would withdraw the routes that it was meant to keep.
fn parse_leave(lists: [Text]) -> BlockList? {
  if lists.is_empty() { return none }
  BlockList.parse(lists.join(",")) else fail cli.invalid(
    "repack",
    "--leave takes a list like 192.0.2.0/24,10.0.0.0/8:16-24, with no bits set past a block's length",
  )
}

// What the plan and any policy ask for, before `--leave` applies.
data Wanted { table: Table, withheld: List<Block> = [], report: Text = "" }

// It takes the plan, so that its memory is free before the messages are made.
fn apply_policy(policy: Policy, take plan: Table) -> Wanted {
  export = policies.export(policy, plan)
  report = policy_text.report(policy, export)
  Wanted { table: take export.table, withheld: take export.withheld, report }
}

// An empty table would withdraw everything, and it's what a failed program leaves in a pipe.
fn Diff.refuse_if_empty(self, table: Table, source: cli.FileOrDash, reason: Str) {
  if table.is_empty() and not @allow_empty_plan {
    fail Refusal.of_file(source, "{reason}; see --allow-empty-plan")
  }
}

fn diff(files: SessionFiles, options: Diff) {
  // The messages go from the session that was read to the goal that the options ask for. The terms
  // in these claims are defined in src/main_claims.stet.
  claim before repack.messages(held, to, sent_terms, allows_as4_path) {
    starts_from_session(held, sent_terms)
      and allows_as4_path == options.as4_path
      and if options.policy is none {
        aims_at_plan(options, held, to)
      } else {
        aims_at_export(options, held, to)
          and has_nothing_withheld(to)
          and policy_agrees_with_opens()
      }
  }

  // Those same messages are then checked, and under a policy they leak nothing.
  claim before repack.checked_bytes(checked, start, to) { were_chosen(checked, start, to) }
  claim before repack.checked_bytes(checked, _, _) { announce_only_safe_routes(checked) }
  claim before repack.checked_bytes(checked, start, _) {
    keep_internal_routes_inside(checked, start)
  }

  // Only what was checked is saved or listed.
  claim before save(_, saved) {
    last repack.checked_bytes returned checked and saved == checked
  }

  claim before list(listed) {
    last repack.checked_bytes(checked, _, _) returned _ and identical(listed, checked)
  }

  leave = parse_leave(options.leave)
  file_checks.check(Files {
    session: files,
    plan: options.plan,
    policy: options.policy,
    out: options.out?.path(),
  })

  (session, terms) = read_session(files)
  plan = read_plan(options.plan)
  options.refuse_if_empty(plan, options.plan, "it has no routes")
  wanted = if options.policy is some(file) {
    accepted = apply_policy(read_policy(file, session), plan)
    options.refuse_if_empty(accepted.table, file, "it accepts no routes")
    accepted
  } else {
    Wanted { table: plan }
  }

  goal = if leave is some(left) {
    leaving.goal(take wanted.table, session.table, left, wanted.withheld)
  } else {
    take wanted.table
  }

  drafts = repack.messages(session.table, goal, terms, options.as4_path) catch e {
    fail Refusal { reason: "{e}" }
  }

  stream = repack.checked_bytes(drafts, session, goal)
  if options.out is some(out) { save(out, stream) } else { list(drafts) }

  io.print_error("{wanted.report}{summary(drafts, goal, stream.size)}; {terms}")
}

fn save(out: cli.FileOrDash, stream: [u8]) { io.save_or_print(out.path(), add => add(stream)) }

fn list(drafts: [Draft]) {
  io.with_stdout(
    add => for at, draft in drafts {
      add("# message {at + 1}, {draft.size()} bytes\n{route_text.update_text(draft.update())}")
    }
  )
}

fn summary(drafts: [Draft], goal: Table, bytes: Size) -> Text {
  announced = drafts.flat_map(draft => draft.announced).size
  withdrawn = drafts.flat_map(draft => draft.withdrawn).size
  unchanged = goal.size - announced
  "{announced.with_commas()} announced, {withdrawn.with_commas()} withdrawn, "
    + "{unchanged.with_commas()} unchanged: "
    + "{drafts.size.with_noun("message", "messages")}, {bytes.with_commas()} bytes"
}

fn main() -> u8 {
  options = cli.read<Options>("repack", reject_repeats: true) catch e { return cli.report(e) }
  match options.command {
    :table(files) => print_table(files)
    :diff(files, diff_options) => diff(files, diff_options)
  } catch failure {
    return match failure {
      Refusal(refusal) => io.report(1, "repack: {system.unquoted_line(refusal.reason)}")
      cli.Error(error) => cli.report(error)
      io.Error(error) => io.report(2, "repack: {error}")
    }
  }

  0
}
