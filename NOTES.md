# Notes

## Rules that must always hold
1. A section that could be fed through a switch of unknown position is never called disconnected.
2. A section is called live only if closed switches join it to a source, on that same phase.
3. Nobody who could lose supply is left out of the count, however the unknown switches really stand.
4. Each affected customer is counted once, however many phases they use.
5. Closing a switch between two points that closed switches join, at that place in the request, is
   always reported as a loop. A loop that's still there after all of the changes is never called
   temporary.
6. An answer depends only on its own request, whether that came from this machine, and the snapshot.
   So an imagined change never alters another request's answer or page. Nor does it operate
   equipment.
7. The server never answers from a snapshot that has no source, no switch or no customer, that has a
   customer's id with a space at either end, or that writes `null` for a pole.
8. No two loops in an uncut reply differ only in their phases.
9. Following a list's pages from the first until `remaining` is 0 always ends, and lists each
   selected customer exactly once and nobody else, whatever the pages' sizes. Those listed with each
   `risk` are as many as its count.
10. An `after` that's nobody's id never leaves out a selected customer whose id comes after it.
11. A list never has a customer who isn't critical ahead of one who is, on one page or across them.
12. A critical mark never changes a count, who is in a whole list, or anyone's `risk` or `sections`.
13. When a datagram's size shortens a page, the rest of the reply takes at most half of the
    datagram, unless it can't be cut further.

## Other rules
- A customer is affected if they lose any phase at any of their sections, even if they have it at
  another. One who had no supply there, or gains it, isn't.
- `only` doesn't filter a customer's `sections`. One who will lose a phase is listed with those that
  they may lose too.
- A loop through several switches that are being closed is listed once, under the last of them in
  the request. Its route uses only closed switches if the loop is certain.
- A closing's lasting loop is looked for with all of the request's openings made, even later ones.
- Closing an unknown switch can make a loop. Closing one that's already closed makes none.
- A loop is listed even if it has no supply.
- Loops are listed by phase, and then in the request's order. An entry for several phases is in the
  place of the first.
- One bad change, or a field that isn't known, refuses the whole request. Only the first fault is
  reported: the section is checked, then the number of changes, and then each change in turn.
- A list's `limit` is written in plain digits, so `100.0` and `1e2` are refused.
- `changes` and `joints` may be left out, but can't be `null`.
- The server doesn't start if the snapshot has an unknown field, gives two sections, two sources or
  two switches the same id, names a section that isn't listed, links a section to itself, or uses a
  phase or a pole that isn't there.
- Each address has two requests worked on at a time, and a short request can wait behind long ones,
  even from other addresses. It gets `busy` if its address already has 100 in progress, if it waits
  5 seconds for its turn, or if the whole server has too much work waiting.
