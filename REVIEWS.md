# Reviews

Of the bugs below, only the first review's harmless 2 and 3 remain. Its questions 1 to 3 are now rules
in README.md, and the owner has settled all the other questions as built.

## 2027-01-07, of 3ee8734
No wrong message came from whole, sound inputs. One slowness was found, and two harmless departures
from NOTES.md. Below, `repack` is the built program, and session.txt, plan.txt and policy.txt are
those in examples/.

### What was tried
- 3,000 drawn saved sessions against a separate model: both widths and size limits, both forms of
  OPEN, resets, AS4_PATH, 300-hop paths, and `--leave` with and without a policy. The table, the
  summary, the replay of the bytes and of the list, and a second run were all right. 9,000 copies with
  a changed byte caused no panic.
- Messages of exactly 4096 and 65535 bytes, and one byte more. Malformed lists and options, a byte
  order mark, CR LF, and comments in Unicode.
- Late, slow and non-blocking pipes, signals while reading, links, a full output device, closed
  standard input, and the program's output as its input.
- A million routes in 20 or so shapes, including 20,000 resets, a list of a million blocks and 30,000
  `--leave` options. All took under 6 s, apart from policies with many rules.

### Bugs, worst first
**1. A million routes against 1,000 rules can take a minute, where README.md says about 7 seconds.**

    with open("plan", "w") as file:
        for g in range(1000):
            blocks = [f"{1 + (i >> 16)}.{i >> 8 & 255}.{i & 255}.0/24"
                      for i in range(g * 1000, g * 1000 + 1000)]
            marks = ",".join(f"{c}:{g}" for c in range(1, 11))
            print(*blocks, f"next-hop=10.0.0.1 path=1,2,3,4,{5 + g} communities={marks}", file=file)
    rules = "".join(f"accept community=64999:{i} then med={i}\n" for i in range(1000))
    open("policy", "w").write(f"external 64500\n{rules}accept\n")
    open("session", "w").write("open\nopen\n")

Run that with Python, and then `repack diff session --plan plan --policy policy -o out`.
- Right: about 7 s. README.md's advice to use one list can't be followed, since each rule has its own
  action. The plan has only 1,000 different sets of attributes.
- Seen: the right bytes after 57 s, twice. With `via` rules it took 40 s, with `block` rules 11 s, and
  with all the communities in one rule 0.9 s. If each route has its own ten communities, 1,000
  `community` rules take 70 s.

**2. Standard input can be two inputs if it's a file.** No harm was found.
- Input: `repack diff session.txt --plan plan.txt -o sent.bgp`, and then
  `repack table session.txt - /dev/stdin < sent.bgp`.
- Right: exit 2, since NOTES.md says that it "can be only one of the inputs, by whatever names".
- Seen: exit 0, and the table that naming sent.bgp twice would give.

**3. A comment may end with a form feed.** No harm was found, since it hides nothing there.
- Input: `printf '10.0.0.0/8 next-hop=1.1.1.1 path=1 # x\f\n' | repack diff session.txt --plan -`.
- Right: exit 1, since NOTES.md refuses "a comment with a control character other than a tab".
- Seen: exit 0, and the plan is used.

### For the owner to decide
Each of these was seen, exits with 0, and could hurt. The first four aren't in README.md or NOTES.md.
1. **Should a second `--plan`, `--policy` or `--out` be refused?** Only the last counts, though every
   `--leave` and every session file does. `--plan a --plan b` withdraws the routes that only a has.
   `--policy policy.txt --policy accept-all` drops the first one's rejections.
2. **Should a policy be checked against a saved session's OPENs?** With OPENs from networks 64500 and
   64999, an `internal` policy announces a no-export route with its `local-pref`. `external 7` is
   accepted too, and puts 7 first in each path.
3. **Should `--out -` be refused when standard output is an input,** as `--out /dev/stdout` is?
   `diff session.txt sent.bgp --plan P -o - > sent.bgp` reads the file that the shell has just emptied,
   so it writes messages for the wrong table. With P as just plan.txt's first route, they leave both
   /25s with the neighbor. `--plan P -o - >> P` damages the plan. But `-o - >> sent.bgp` is useful.
4. **Should an empty session file get a warning?** `cat missing | repack diff session.txt - --plan P`
   also starts from the wrong table. It can't just be refused, since `diff` saves an empty file when
   nothing has changed.
5. **Should `--leave` keep a withheld block?** This is the open question in NOTES.md. The neighbor
   holds the filter's 192.0.2.7/32 with `communities=65535:666,65535:65281`, and the plan has a copy of
   it, as one begun with `table` would. Under `external 64500`, `--leave 0.0.0.0/0:32-32` still
   withdraws it, in the middle of an attack. Only the report's `1 withheld` hints at why.
6. **Should a plan or a policy have an end marker?** plan.txt without its last line withdraws
   203.0.113.0/24 and announces neither half. Cut inside 4200000001, it announces the path 64500,42000.
   policy.txt cut after its `accept` announces 198.51.100.0/24, which it should reject. A saved
   session that's cut between messages passes too.
7. **Should `--leave` warn when it drops a replacement?** With plan.txt,
   `--leave 203.0.113.0/24:25-25` withdraws the /24 and announces neither half. And a plan whose routes
   are all listed withdraws every unlisted one without `--allow-empty-plan`, as the ticket asks.
8. **Should `internal` insist on a `local-pref`?** A route without one is announced, though RFC 4271
   requires it there, so the neighbor may not reach the planned table.

## 2027-01-07, a second look, of bae452e
The code hasn't changed, so all of the above stands. This review looked elsewhere, and found one bug,
which needs an unusual OPEN. No wrong message came from ordinary, whole inputs.

### What was tried
- OPENs with a dozen capabilities, or with one given twice. Graceful restart, a connection that's
  dropped or that collides with another, odd AS4_PATHs, and the gaps that NOTES.md names.
- 600 series of five nights, each starting from the earlier nights' bytes or lists, mostly with
  `--as4-path`. They had /0 and /32, sets of 255, and runs of 256 confederation hops. Each of the 1,900
  runs that weren't refused reached its plan, and `table`'s output as a plan then sent nothing.
- 6,000 plans and policies with a stray character or a huge number caused no panic. Also UTF-16,
  Latin-1, terminal escapes, and about 35 odd command lines, such as `--policy ""`.
- `--out` as a named pipe, a socket, a dangling link, a descriptor, or a name that's long or isn't
  UTF-8. Closed streams, a limit on file size, eight runs at once, and signals during a save. The file
  was always whole or untouched, though a signal leaves a hidden file beside it.
- 50,000 session files, 6 million UPDATEs of churn, a piped session of 4.4 GB, and a million routes
  that share 3,000 bytes of attributes. Each took under 4 s. 50,000 routes with a `block` rule for each
  took 15 s, which is the slowness of bug 1 above.

### Bug
**1. An ADD-PATH session gives a wrong table if an OPEN lists IPv4 twice,** once to send and once to
receive. RFC 7911 has one value for both, so this should be rare, and no router was seen to do it.

    def message(kind, body):
        body = bytes.fromhex(body)
        return b"\xff" * 16 + (19 + len(body)).to_bytes(2, "big") + bytes([kind]) + body
    open("session", "wb").write(
        message(1, "04 fbf4 005a 00000001 0c 020a 4508 00010102 00010101")  # send, and receive
        + message(1, "04 fde7 005a 00000002 08 0206 4504 00010101")         # receive
        + message(2, "0000 0012 40010100 4002040201fbf4 4003040a000001 00000001 180a0000"))

Run that with Python, and then `repack table session`. The UPDATE announces 10.0.0.0/24 as path 1.
- Right: exit 1. README.md says that a session that uses ADD-PATH is refused, and if the OPEN counts as
  malformed, NOTES.md refuses it too. It is refused if the first OPEN's two entries are swapped.
- Seen: exit 0, and a table of 0.0.0.0/0, 0.0.0.0/1 and 0.0.0.0/10, none of which was announced. With a
  plan that has none of these blocks, `diff` withdraws those three, and leaves 10.0.0.0/24 with the
  neighbor. Two separate ADD-PATH capabilities in one OPEN give the same table.

### For the owner to decide
Each of these was seen, exits with 0, and could hurt. The first two aren't in README.md or NOTES.md.
1. **Should README.md warn against beginning a plan with `table` if the policy is external?** It calls
   that a good start, but the held paths already begin with our number. With `table session.txt` as the
   plan, and a policy of `external 64500` and `accept`, all three routes are announced again with the
   path 64500,64500. That may move traffic, and each new plan made that way adds another hop.
2. **Should a NOTIFICATION empty the table under graceful restart?** If both OPENs have RFC 8538's N
   bit, a neighbor keeps its routes through most NOTIFICATIONs, until an end-of-table marker or a
   timeout. A session announces 198.51.100.0/24, is reset with Cease 6/4, and opens again. For a plan
   without that block, `diff` sends neither a withdrawal nor the marker, so the route would linger.
3. **Should a capture of both directions get a warning?** You ruled that a session has only the UPDATEs
   sent to the neighbor, but it needs both OPENs, so an unfiltered capture is an easy slip. If we
   announce 198.51.100.0/24 and the neighbor withdraws its own route for it, `diff` leaves ours in place
   though the plan omits it. On an external session, paths that begin with each OPEN's number are a sign.
4. **Should a path with the neighbor's own number be refused?** With OPENs from 64500 and 64999,
   `path=64500,64999` is announced. The neighbor would drop it as a loop, along with the route that it
   replaces. `others=25:c0:00`, which has a length that RFC 7606 rules out, is announced too.
5. **Should `--out` refuse to replace a text file?** `cat plan.txt | repack diff session.txt --plan -
   -o plan.txt` replaces the plan with BGP bytes. NOTES.md says that a piped file can't be recognized.
