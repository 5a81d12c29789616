// What the claims in src/main.stet mean, in the order of a run. Each function asks about the calls
// that have been made so far, and none is ever built.
part of main

// ## Reading

spec fn is_undamaged() -> Bool {
  decode.play never failed
    and route_text.play never failed
    and route_text.parse_table never failed
    and policy_text.parse never failed
    and io.Reader.read_all never failed
}

// ## When the messages are chosen

// They start from the table of the session that was read, on its terms.
spec fn starts_from_session(held: Table, terms: Terms) -> Bool {
  last read_session returned (session, _)
    and identical(held, session.table)
    and session.stage == :established(terms)
}

// With no policy, the plan that was read is what's wanted.
spec fn aims_at_plan(options: Diff, held: Table, goal: Table) -> Bool {
  last read_plan returned plan and aims_at(options, held, goal, plan, [])
}

// With one, it's what the policy that was read makes of that plan.
spec fn aims_at_export(options: Diff, held: Table, goal: Table) -> Bool {
  last read_plan returned plan
    and last read_policy returned policy
    and last policies.export(applied, given) returned export
    and identical(applied, policy)
    and identical(given, plan)
    and aims_at(options, held, goal, export.table, export.withheld)
}

// The goal follows every `--leave`. An empty plan or result withdraws nothing unless the user asked
// for that, whatever is left.
spec fn aims_at(options: Diff, held: Table, goal: Table, wanted: Table, withheld: [Block]) -> Bool {
  last parse_leave(lists) returned leave
    and lists == options.leave
    and (leave is none) == options.leave.is_empty()
    and is_goal(goal, wanted, held, leave, withheld)
    and (options.allow_empty_plan or not wanted.is_empty())
}

// The goal is the wanted table, except that a listed block that isn't withheld is as it's held.
spec fn is_goal(
  goal: Table,
  wanted: Table,
  held: Table,
  leave: BlockList?,
  withheld: [Block],
) -> Bool {
  left = leave else return identical(goal, wanted)
  every block: Block {
    goal.get(block)
      == if left.has(block) and not withheld.has(block) {
        held.get(block)
      } else {
        wanted.get(block)
      }
  }
}

// The neighbor never ends up with a withheld route, even for a block that's left.
spec fn has_nothing_withheld(goal: Table) -> Bool {
  last read_plan returned plan
    and last read_policy returned policy
    and every block, _ in goal { not policies.withholds(policy, plan, block) }
}

// No message is written under a policy that the saved OPENs contradict.
spec fn policy_agrees_with_opens() -> Bool {
  last read_policy returned policy
    and last read_session returned (session, _)
    and agrees_with(policy.neighbor, session.opens)
}

// ## When they're checked

// They're the ones that were chosen, and are replayed to the same session against the same goal.
spec fn were_chosen(drafts: [Draft], start: Session, goal: Table) -> Bool {
  last repack.messages(_, to, _, _) returned chosen
    and identical(drafts, chosen)
    and identical(goal, to)
    and last read_session returned (session, _)
    and identical(start, session)
}

// The last two are about any policy that was read, and `aims_at_export` says that a given one was.

// A withheld route is never announced, and an external neighbor is told nothing internal.
spec fn announce_only_safe_routes(drafts: [Draft]) -> Bool {
  last read_plan returned plan and every read_policy returned policy {
    every draft in drafts {
      every block in draft.announced {
        draft.attributes is some(sent) and policies.is_safe(block, sent, policy, plan)
      }
    }
  }
}

// Whatever a policy says, it tells another network no no-export route and no `local-pref`.
spec fn keep_internal_routes_inside(drafts: [Draft], start: Session) -> Bool {
  if read_policy called and joins_two_networks(start.opens) {
    last read_plan returned plan and every draft in drafts {
      every block in draft.announced {
        plan.get(block) is some(route)
          and not route.value.communities.items.has(0xffff_ff01)
          and draft.attributes is some(sent)
          and sent.value.local_pref is none
      }
    }
  }
}
