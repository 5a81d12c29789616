# Notes

## Open questions
- **May a four-byte number travel in AS4_PATH when only one side offered four-byte numbers?** Routers
  do that (RFC 6793), but SPEC.md says such numbers are used only when both sides offered them. So a
  plan that needs one announced on such a session is refused, unless `--as4-path` asks for it.
- **Which way do a saved session's updates go?** BGP messages don't name their sender. A session is
  taken to hold both sides' OPENs, and only the UPDATEs that were sent to the neighbor.

## Rules that must always hold
1. A neighbor that replays the output ends up with exactly the planned table.
2. A route that hasn't changed is never announced again, and no block is mentioned twice.
3. Network numbers are four bytes wide only when both sides offered that.
4. Blocks share an announcement only if all their attributes match.
5. No message is larger than the session's size limit.
6. A damaged session or plan is refused, and nothing is written.
