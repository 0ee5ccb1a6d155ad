# Reviews

## 2027-01-07, at 3a03625
**No bug was found.** All of this was tried on the built server, over loopback:
- 24,000 requests on 3,000 random networks with odd names, unknown poles and critical marks, against
  a separate model in Python. The supply, sources, loops, `will_lose` and pages all matched, and
  `may_lose` kept within README.md's bounds.
- Malformed, deeply nested, full-size and 50,000 garbled datagrams, and replies with 189 loops and
  64-byte names that need escaping. None caused a panic, and each reply fitted.
- Snapshots that were cut short, doubled, linked, piped in or replaced while in use, and ones with
  bad marks, repeated fields or `null`s.
- 800 addresses asking 100 at a time, a second server on the same port, IPv6, SIGTERM during a long
  request, a restart between pages, and README.md's Python client.
- 200,000 sections and a million customers in shuffled order. A list of 24,000 customers, on 42
  pages, was right.

Requests from another machine weren't tried. Their code, claims and tests were only read.

### For the owner to decide
Each of these is as README.md or NOTES.md says, but could hurt a user. The first five start from
demo/town.json, and ask about market.

1. **A made-up `after` skips every critical customer.** Mark clinic, and open N1 with
   `"list":{"after":"0"}`. The page is bakery, crusher, farm and flat, with 0 remaining. Only
   `affected`, at 5, shows that clinic is missing. Before the marks, that was a way to get the whole
   list, and the ticket says that displays needn't be changed. This is NOTES.md's open question.
2. **A loop can go unlisted if its unknown switch is closed later.** Make S1 `unknown`. Close TIE
   and open N2, and there's a temporary, uncertain loop between north and south. Add a third change
   that closes S1, and `loops` is empty, though the first step is just as risky. The owner has
   accepted this rule before.
3. **An uncertain loop can hide that two sources are certainly joined.** Add an unknown switch U
   from market to pier. Close TIE and open N2. The only loop is an uncertain one through U, with no
   sources, though closing TIE joins north and south whatever U's position. The owner has accepted
   this too.
4. **An outage partway through a plan isn't counted.** Open N2 and then close TIE. Nobody is
   affected or listed, though clinic is off between the steps, so it wouldn't be phoned.
5. **A restart with other marks can drop critical customers from a list that's being fetched.** Mark
   clinic and flat, and open N1 with `limit` 1, which gives clinic. Restart with only flat marked,
   and the same `name`. The page after clinic is crusher and farm, with 0 remaining, so flat and
   bakery are never listed. A display can only tell if each edit of the marks gets a new `name`.
6. **Long requests hold up short ones.** On the large network, with four cores, a plain request took
   0.1 s and one that closed 64 ties took 5.7 s. Behind two of those from its own address, the plain
   one got `busy`. Behind twelve from six other addresses, it took 12 s. With a million sections,
   closing 64 ties got `busy` on an idle server.

## 2027-01-07, a second look, at 1eeb78d
**One bug was found, in README.md's client. No reply from the server was wrong.** This review tried
what the first one didn't:
- Requests from another machine, with the real main on the simulated network. Seven requests were
  padded to every size below 500 bytes, and long lists were followed to their ends.
- 3,000 plans of up to 64 changes, on 500 networks of up to 150 sections, replayed a step at a time
  in Python. With the rows shuffled and the links' ends swapped, the supply, counts and lists were
  the same, and the same closings had loops.
- 200,000 sections as a chain, a star and a mesh, or with a source at each. Also a million rows for
  one customer, and a million critical customers.
- Bursts from up to 100 addresses, on one core and with 320 MB of memory. Each request got an
  answer or `busy`, and the server recovered.
- Every character that a name may have, empty and oversized datagrams, displays that go away,
  snapshots in other encodings, and the ticket's six cases.

Below, "the large network" is that of test/run.stet, without `lights` or the marks. Its requests ask
about n0-300, with `limit` 1,000.

### The bug
**On another machine, README.md's client fetches one customer at a time if the plan makes a long
loop.**
- Input: the large network, and the changes open s2-1 and close t0. That affects 1,995 customers.
- Right answer: the list in a few seconds. With `size` starting at 21,836, the same client gets it
  in 4 requests and 0.9 s. README.md gives this client as the way to fetch a whole list, and only
  advises padding to "1,200 bytes or so".
- What happened: it made 1,998 requests, and took 6 min 42 s. The list had all 1,995, but every page
  had just one. Each reply was as the ticket on lists asks.
- How it was seen: a copy of the client's loop in Stet made those 1,998 requests to the unchanged
  main, on the simulated network, with the first four feeders. The times are for the Python client
  itself, against a scratch build that takes loopback for another machine.

### For the owner to decide
These are beside the six above. The last four start from demo/town.json.

7. **Loops can crowd out a page on this machine too.** On the large network, open s400-1 and close
   the 22 ties t100, t102 and so on to t142. The loops' names nearly fill each datagram, so the
   1,995 customers take 222 pages and nearly 8 minutes. Close t144 as well, and the names are cut
   further, so they take 4 pages and 14 s. The ticket on lists only allows a cut to make room for
   one customer.
8. **A snapshot that has lost its sources or switches calls live lines disconnected.** Give it
   `"sources":[]`, or leave out `switches`. The server starts without a warning, and market is
   `disconnected` on every phase. A faulty export could do that.
9. **A stray space in an id loses a critical mark.** Mark clinic's row at market, and write its other
   row's id as `"clinic "`. Open N1 on B. That's then another customer, who is listed after bakery
   with no mark.
10. **Nothing says that a plan makes another section live.** Make F1 `open`, close it, and ask about
    market. The reply shows no change, though farm-spur would be live, and a crew could be there.
11. **A customer who can't lose supply may be phoned.** Add a section pit, with both a closed switch
    Q2 and a joint to quarry, and a customer pump there. Open Q2, and pump is listed as `may_lose`,
    as NOTES.md allows.
