# Notes

## Rules that must always hold
1. A neighbor that replays the output ends up with exactly the planned table. With `--policy`, that's
   just the accepted routes, as rewritten. A block that `--leave` lists stays as the neighbor holds it,
   or stays absent, except as rule 10 says. The same command then sends nothing.
2. A route that hasn't changed is never announced again, and no block is mentioned twice.
3. Network numbers are four bytes wide only when both sides offered that.
4. Blocks share an announcement only if all their attributes match.
5. No message is larger than the session's size limit.
6. A damaged session, plan or policy is refused, and nothing is written, even if the damage is in a
   route that would be rejected or left, or a rule that matches nothing.
7. No block is withdrawn until every announcement has been sent, and no message does both.
8. An empty plan, or one that a policy leaves empty, withdraws nothing unless `--allow-empty-plan`
   asks for that. That's judged before `--leave` applies.
9. No announcement carries a `next-hop`, `path`, `aggregator` or `others` that README.md rules out.
10. With `--policy`, a route that the plan marks no-advertise, or no-export if the neighbor is external,
    is never announced or left with the neighbor, whatever the rules or `--leave` say.
11. Every announcement to an `external N` neighbor has a path that begins with N, no confederation hop
    and no `local-pref`.
12. No plan or policy that the command line names is silently ignored.
13. No message is written under a policy that the session's saved OPENs contradict.

## Other rules

### Sessions
- A malformed message refuses the whole session, where a router might only drop the route (RFC 7606).
  So does any IPv6 UPDATE, even an end-of-table marker.
- An OPEN isn't refused for its hold time, or for a network number or an identifier of 0. If it has
  two four-byte capabilities, the last gives its number.
- A session is refused if its two OPENs come from the same router.
- Two new OPENs may follow a NOTIFICATION, and a session that's left closed is refused.
- If one UPDATE both withdraws and announces a block, it's announced.
- A made-up session's lines have no size limit, and may have four-byte numbers whatever was offered,
  as if they had come in AS4_PATH.

### Routes and messages
- A table is what the neighbor was told, before its own policy. Nothing checks for loops or a reachable
  next hop. No route needs a `local-pref`, even under `internal`, and without `--policy` any may have one.
- These don't make a route differ: the order of attributes, how a path is cut into sequences, the
  order or repeats of communities or of a set's members, bits past a block's length in a message, and
  the Partial flag of an attribute that has a name in a plan. That flag is written as 0.
- A missing MED differs from a MED of 0. An attribute in `others` is compared by its flags and bytes.
- Rule 3 is about a path and an aggregator. Numbers inside communities or `others` are sent as written.
- A plan is refused if it lists a block twice or with bits set past its length, or if AS4_PATH would
  lose a changed route's confederation hops.
- The output has only UPDATEs, with no OPEN and no end-of-table marker. It's empty if nothing changed.

### Text and files
- A comment with a control character other than a tab, or with U+2028 or U+2029, is refused. It may be
  hiding lines that end some other way, such as with a bare CR, or that were overwritten with zeros.
  But a comment may end with form feeds or CRs, since those hide nothing.
- Only one input can be `-`, and a pipe can be only one of the inputs, by whatever names. Standard
  input can be two inputs if it's a regular file, as with `- /dev/stdin`.

### Policies
- A policy may have no rules, and then every route is rejected. One with no `internal` or `external N`
  line is refused, even with `--allow-empty-plan`.
- A policy's list may repeat an item or have items that overlap. `prepend` keeps its order and repeats.
- An action such as `next-hop=0.0.0.0` or `prepend=0` isn't a mistake in the policy. It's refused when
  a new or changed route would be sent with it.
- `community`, `remove-communities` and `add-communities` don't look at large or extended communities.
- Each block is judged by itself, so withholding one doesn't withhold another that's inside it.
- A refused run writes nothing, so a withheld route that the neighbor holds stays until a run succeeds.
  That includes a plan whose routes are all withheld, which needs `--allow-empty-plan`.
- The report counts the plan's blocks, whether or not they've changed or are left. The summary counts
  those of the table that the neighbor should hold, after `--leave`.
