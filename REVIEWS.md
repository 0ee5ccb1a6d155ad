# Reviews

## 2027-01-07, at 3a03625
**No bug was found.** All of this was tried on the built server, over loopback:
- 24,000 requests on 3,000 random networks with odd names, unknown poles and critical marks, against
  a separate model in Python. The supply, sources, loops, `will_lose` and pages all matched, and
  `may_lose` kept within README.md's bounds.
- Malformed, deeply nested, full-size and 50,000 garbled datagrams, and replies with 189 loops and
  64-byte names that need escaping. None caused a panic, and each reply fitted.
- Snapshots that were cut short, doubled, linked, piped in or replaced while in use, and ones with
  bad marks, repeated fields or `null`s.
- 800 addresses asking 100 at a time, a second server on the same port, IPv6, SIGTERM during a long
  request, a restart between pages, and README.md's Python client.
- 200,000 sections and a million customers in shuffled order. A list of 24,000 customers, on 42
  pages, was right.

Requests from another machine weren't tried. Their code, claims and tests were only read.

### For the owner to decide
Each of these is as README.md or NOTES.md says, but could hurt a user. The first five start from
demo/town.json, and ask about market.

1. **A made-up `after` skips every critical customer.** Mark clinic, and open N1 with
   `"list":{"after":"0"}`. The page is bakery, crusher, farm and flat, with 0 remaining. Only
   `affected`, at 5, shows that clinic is missing. Before the marks, that was a way to get the whole
   list, and the ticket says that displays needn't be changed. This is NOTES.md's open question.
2. **A loop can go unlisted if its unknown switch is closed later.** Make S1 `unknown`. Close TIE
   and open N2, and there's a temporary, uncertain loop between north and south. Add a third change
   that closes S1, and `loops` is empty, though the first step is just as risky. The owner has
   accepted this rule before.
3. **An uncertain loop can hide that two sources are certainly joined.** Add an unknown switch U
   from market to pier. Close TIE and open N2. The only loop is an uncertain one through U, with no
   sources, though closing TIE joins north and south whatever U's position. The owner has accepted
   this too.
4. **An outage partway through a plan isn't counted.** Open N2 and then close TIE. Nobody is
   affected or listed, though clinic is off between the steps, so it wouldn't be phoned.
5. **A restart with other marks can drop critical customers from a list that's being fetched.** Mark
   clinic and flat, and open N1 with `limit` 1, which gives clinic. Restart with only flat marked,
   and the same `name`. The page after clinic is crusher and farm, with 0 remaining, so flat and
   bakery are never listed. A display can only tell if each edit of the marks gets a new `name`.
6. **Long requests hold up short ones.** On the large network, with four cores, a plain request took
   0.1 s and one that closed 64 ties took 5.7 s. Behind two of those from its own address, the plain
   one got `busy`. Behind twelve from six other addresses, it took 12 s. With a million sections,
   closing 64 ties got `busy` on an idle server.
