# Notes

## Rules that must always hold
1. A neighbor that replays the output ends up with exactly the planned table.
2. A route that hasn't changed is never announced again, and no block is mentioned twice.
3. Network numbers are four bytes wide only when both sides offered that.
4. Blocks share an announcement only if all their attributes match.
5. No message is larger than the session's size limit.
6. A damaged session or plan is refused, and nothing is written.
7. No block is withdrawn until every announcement has been sent, and no message does both.
8. An empty plan withdraws nothing unless `--allow-empty-plan` asks for that.
9. No announcement carries a `next-hop`, `path`, `aggregator` or `others` that README.md rules out.

## Other rules
- `--as4-path` has to be asked for. Without it, no four-byte number travels in AS4_PATH.
- A session holds both sides' OPENs, and only the UPDATEs that were sent to the neighbor. BGP messages
  don't name their sender, so one that went the other way can't be noticed.
- A session is refused for any IPv6 UPDATE, even an end-of-table marker, or for a message of over 4096
  bytes unless both sides offered extended messages.
- A table is what the neighbor was told, before its own policy. Nothing checks for loops, a reachable
  next hop, or whether LOCAL_PREF suits the session.
- These don't make a route differ: the order of attributes, how a path is cut into sequences, the
  order or repeats of communities or of a set's members, bits past a block's length in a message, and
  the Partial flag of an attribute that has a name in a plan. That flag is written as 0.
- Rule 3 is about a path and an aggregator. Numbers inside communities or `others` are sent as written.
- A missing MED differs from a MED of 0. An attribute in `others` is compared by its flags and bytes.
- A malformed message refuses the whole session, where a router might only drop the route (RFC 7606).
- An OPEN isn't refused for its hold time, or for a network number or an identifier of 0.
- If one UPDATE both withdraws and announces a block, it's announced.
- A NOTIFICATION empties the table, and two new OPENs may follow. A session that's left closed is
  refused, and so is one whose two OPENs come from the same router.
- A made-up session's lines have no size limit, and may have four-byte numbers whatever was offered,
  as if they had come in AS4_PATH.
- A plan is refused if it lists a block twice or with bits set past its length, or if a changed route
  can't be sent: it doesn't fit in a message, or AS4_PATH would lose its confederation hops.
- A comment with a control character other than a tab, or with U+2028 or U+2029, is refused. It may be
  hiding lines that end some other way, such as with a bare CR, or that were overwritten with zeros.
- Damage that leaves a valid input can't be noticed, such as a changed digit, a saved file that's cut
  between two messages, or text that's cut after a word or inside a number.
- The output has only UPDATEs, with no OPEN and no end-of-table marker. It's empty if nothing changed.
- Standard input or a pipe can be only one of the inputs, by whatever names.
- `--out` is replaced whole or not at all, and can't be a file that's an input, even by a link or
  through standard input. A file that another program pipes in can't be recognized.
