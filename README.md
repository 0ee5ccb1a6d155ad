# Feeder Supply Trace

A UDP server that tells control room displays what feeds a section of power line, and who would lose
supply if certain switches changed. It traces a snapshot of the network separately for phases A, B
and C. Its answers are for planning, and it operates no equipment.

    stet build
    tmp/main --listen 127.0.0.1:7400 --snapshot demo/town.json

The snapshot is read once, so restart the server to load another. SIGTERM stops it. It exits with 2
for a bad option or snapshot, and 1 if the socket fails. There's no sign-in or encryption, so listen
only on a network that you trust.

## Asking
A request is one datagram of JSON, and so is its reply. In bash:

    exec 3<>/dev/udp/127.0.0.1/7400
    echo '{"id":"7","section":"farm-spur","changes":[{"switch":"N1","action":"open","phases":"B"},
      {"switch":"TIE","action":"close","phases":"A"}]}' | dd bs=64k iflag=fullblock status=none >&3
    dd bs=64k count=1 status=none <&3

The reply, with line breaks added:

    {"reply_to":"7","snapshot":"town-0600","section":"farm-spur",
     "phases":[{"phase":"B",
       "before":{"supply":"live","sources":["north"],"possible_sources":[]},
       "after":{"supply":"disconnected","sources":[],"possible_sources":[]}}],
     "loops":[{"closed_by":"TIE","phases":"A","is_certain":true,
       "sources":["north","south"],"switches":["N2","N1","S1"]}],
     "customers":{"affected":4,"will_lose":3,"may_lose":1}}

A request may have up to 64 `changes`, or none. Each `action` is `open` or `close`, and without
`phases` it moves all of the switch's poles. If no reply comes, it's safe to ask again.

| In the reply | Meaning |
|-|-|
| `phases` | Each phase that the section carries, `before` the changes and `after` them |
| `supply` | `live`, `disconnected`, or `uncertain` if it depends on a switch of unknown position |
| `possible_sources` | The sources that feed it only if some unknown switch is closed |
| `loops` | The loops that the changes make, anywhere in the network, with each one's other `switches`, and its `sources` if it joins two. One that needs an unknown switch has `"is_certain":false` |
| `is_temporary` | Only there, as `true`, on a loop that a later change in the request opens again. So closing a tie and then opening the old feed lists one, and the other order doesn't. Its certainty and names are for the switches as they stand at its closing |
| `will_lose` | Customers, anywhere in the network, with a phase that's live and would be disconnected |
| `may_lose` | Other customers who could lose a phase, depending on unknown switches. It's never too low. It can include some who'd be safe, but only if a route to them is cut and their other routes all need an unknown switch |
| `affected` | Those two added together |
| `lists_cut_to` | Only there if the reply wouldn't fit in a datagram, with any page as long as its `limit` allows. Each list of names then has at most this many, except that those in `phases` always keep their first four. The counts are whole, and every loop is still there |

**An uncertain loop might also join sources that it doesn't name,** since it gives one shortest
route. And a closing has at most one loop on each phase, so an uncertain one that lasts is listed in
place of a temporary one, even if that's certain. To see a closing as it would stand when it's made,
ask about it with just the changes before it.

A refusal looks like `{"reply_to":"7","error":"unknown_switch","detail":"N9"}`. The other errors are
`bad_request`, `unknown_section`, `unknown_pole`, `repeated_pole`, `too_many_changes` and `busy`. A
datagram gets no reply unless it's a JSON object whose `id` is a name, as defined below.

**A display on another machine should pad its requests with spaces.** It's never sent more than
three times what it sent, so that a forged address can't be used for a flood.
- **With a `list`, always pad to 21,836 bytes.** That's a third of the largest datagram, so it's
  enough for any reply, and each page is full. With less, pages get shorter without any warning, and
  the server traces the network again for each one.
- Without one, 1,200 bytes or so is usually enough.

A request that's too short gets `{"reply_to":"7","error":"needs_padding","min_size":132}`. Don't go
by `min_size` for a list, since it only makes room for one customer.

## Listing the customers
To see who is in those counts, add a `list` object to the request. Its fields are optional, and a
`null` for it or for one of them is as if it were left out.

| In `list` | Meaning |
|-|-|
| `limit` | The most customers wanted, from 1 to 1,000. The default is 100 |
| `only` | `will_lose` or `may_lose`, for just the customers in that count. The default is both |
| `after` | A name. If it's a customer's id, only those who come after them in the list's order are listed. If it's nobody's, those whose ids come after it are, with the critical ones first |

The reply then also has a page of them. **Critical customers come first,** whatever their `risk`,
and then the others. Each group is in the order of its ids' UTF-8 bytes.

    "list":{"customers":[{"id":"clinic","is_critical":true,"risk":"will_lose","sections":[
      {"section":"market","will_lose":"A"},{"section":"quarry","may_lose":"AC"}]}],"remaining":2}

| In the page | Meaning |
|-|-|
| `is_critical` | Only there, as `true`, for a customer whom the snapshot marks as critical |
| `risk` | The count that the customer is in |
| `sections` | Each section at which they're affected, once. Those with a `will_lose` come first, and each group is in order of id. Only the first ten are given |
| `will_lose` | The phases that they take there which are live and would be disconnected, if any |
| `may_lose` | The others that they take there and could lose, by the same rule as the count, if any |
| `more_sections` | Only there if they have over ten sections. It's how many were left out |
| `remaining` | How many more customers the request selects |

A page has as many customers as fit in a datagram and, for another machine, in three times the
request's size. So it may have fewer than `limit`, but it has one if any is selected. Only to make
room for that one is more padding needed.

If the customers that `limit` allows wouldn't all fit in a datagram, the other lists are cut to 256
names, and then to 64, 16, 4 and 0. That stops as soon as they do fit, or the reply without its
`list` takes at most 32,753 bytes, which is half of a datagram. So to see more of the loops' names,
ask without `list`. Where the request came from and its padding make no difference to the cut, and
`lists_cut_to` never applies to the page.

**A made-up `after` only applies to its own page.** Everyone who isn't critical comes after everyone
who is. So a page that follows a critical customer may have ids from before the made-up name, and
more may remain than the last page said.

**To fetch a whole list,** ask without `after`. Then repeat the request with the page's last id as
`after`, until `remaining` is 0. **Begin again if `snapshot` changes between pages,** since they're
then about different networks. The server keeps nothing between pages, so they may be asked for in
any order, or twice. In Python:

    import json, socket

    server = socket.socket(type=socket.SOCK_DGRAM)
    server.connect(("127.0.0.1", 7400))
    server.settimeout(35)

    question = {"section": "market", "changes": [{"switch": "N1", "action": "open"}]}
    size = 21836  # This gets full pages from any machine.
    customers, snapshot, asked = [], None, 0
    while True:
        asked += 1
        after = customers[-1]["id"] if customers else None
        request = {"id": str(asked), **question, "list": {"limit": 1000, "after": after}}
        server.send(json.dumps(request).encode().ljust(size))
        while (reply := json.loads(server.recv(65507)))["reply_to"] != request["id"]:
            pass
        if "error" in reply:
            raise SystemExit(reply)
        elif customers and reply["snapshot"] != snapshot:
            customers = []
        else:
            snapshot = reply["snapshot"]
            customers += reply["list"]["customers"]
            if reply["list"]["remaining"] == 0:
                break

    print([customer["id"] for customer in customers])

## The snapshot
[demo/town.json](demo/town.json) is a sample. A name or id is 1 to 64 bytes of text with no control
characters (U+0000 to U+001F, and U+007F to U+009F), and `phases` is some of the letters `ABC`.
Fields in brackets are optional.

| Field | What it holds |
|-|-|
| `name` | A label, which every answer repeats. Give each snapshot its own, so that a display can tell when it changes |
| `sections` | `id`, [`phases`], which are all three by default |
| `sources` | `id`, `section`, [`phases`], which are the section's by default |
| `switches` | `id`, `from`, `to`, `position` (`open`, `closed` or `unknown`), [`phases`], which by default are all that both ends carry, and [`poles`] for those that differ, as in `{"B":"open"}` |
| [`joints`] | Permanent connections: `from`, `to`, [`phases`] |
| `customers` | `id`, `section`, `phases`, [`is_critical`]. Rows with the same id are one customer |

**A snapshot needs at least one source, one switch and one customer.** Otherwise the server doesn't
start, and names a list that's empty or missing. **Other lost rows can't be noticed,** unless they're
sections that another row names. If an export drops just some of the sources, switches or joints, a
live line may be called disconnected, and a customer whom it drops is never counted or listed.

**A customer's id can't begin or end with a space** (U+0020). The server doesn't start if one does,
and says which row it is. Ids are otherwise compared byte for byte, so `clinic` and `Clinic` are two
customers, and so are two that differ only in a no-break space or in how an accent is encoded.

**Mark a customer who must be phoned first,** such as a hospital or someone on life support, with
`"is_critical":true` on any of their rows, whether or not that row would lose supply. Left out or
`null`, it's `false`, and with any other value the server doesn't start. The mark only moves an
affected customer up the list. It changes no count, and adds nobody.

**Write a lost reading as `unknown`,** for a switch or for one pole. The server doesn't start if any
pole is `null`, and says which row and pole it is.

With 200,000 sections and a million customers, it starts in a second or less and uses 290 MB at its
peak. A usual request then takes about 80 ms, and a page of customers adds 10 to 40. One that makes
64 loops takes 2 to 3 seconds, for each page. So can one with that many closings and a later opening,
even if they make no loop. That depends on the machine and on the order of the snapshot's rows, and
has been as much as 18 seconds. At 30, a request gets `busy`.

## What's proved, and what's tested
The proofs run from the snapshot and the request, once they've been read as JSON, to the reply
that's handed to the JSON writer. The numbers in brackets are those of the rules in NOTES.md.

**Loading,** for any snapshot that's accepted:
- It has a source, a switch and a customer, and the server answers from no network without them.
  (7)
- The network has just the snapshot's sections, sources, switches and joints, with the same ends.
  Each pole has the position that it was given, and one that isn't there conducts nothing. (1, 2)
- Every customer's row is kept, and two rows are one customer exactly when they have the same id.
  (4)
- No customer's id begins or ends with a space. (7)
- A customer is critical exactly when one of their rows says `true`.

**Looking up a request:**
- It's accepted exactly when its section, switches and poles are there, it moves no pole twice, and
  it has at most 64 changes. Each change then opens or closes just the poles that it names.

**Supply and the counts,** for any accepted request. These compare the snapshot with the state after
all of the changes, so an outage partway through them isn't counted or listed.
- A phase is called live exactly when closed switches join it to a source, and disconnected exactly
  when no source would reach it even if every unknown switch were closed. (1, 2)
- `sources` names just those that closed switches join to the section, and `possible_sources` just
  those that need an unknown switch. So a live phase has a source, an uncertain one has only
  possible ones, and a disconnected one has neither.
- However the unknown switches really stand, `affected` is at least the number of customers who
  would lose supply. It's at most the number with a phase that may be fed now and wouldn't be live.
  (3)
- `will_lose` is exact. Both counts are of customers, so nobody is counted twice for their phases.
  (4)

**Loops,** for any accepted request, on each phase. A closing is a change that closes an open or
unknown switch. If the request closes an unknown switch, it counts as open until then, so a loop
that might run through it earlier isn't reported.
- Make the changes in order. If closed switches join a closing's ends just then, a loop is reported
  for it. That may be an uncertain one by another route, as "Asking" warns. (5)
- If its ends are joined by a route that the request leaves as it is, the loop isn't called
  temporary, and it's called certain if that route is closed all the way. (5)
- A loop that's called temporary has a switch that's open once all of the changes are made. (5)
- A closing has a lasting loop exactly when its ends may be joined once the earlier closings and all
  of the openings are made. Failing that, it has a temporary one exactly when they may be joined
  with just the earlier changes made. (5)
- A loop is called certain exactly when closed switches join those ends, in that same state. Its
  `switches` and `sources` are those on one route between them, in order. (5)
- No two loops differ only in their phases. That holds of a reply too, unless its lists are cut. (8)

**The list,** for any accepted request that has one. Following the pages means beginning without
`after`, and getting them all from the same snapshot.
- A page has the first customers that the request selects, at most `limit` and at least one if
  there's any, and `remaining` counts the rest.
- Following the pages always ends, whatever their sizes. It lists each selected customer once, and
  nobody else. Those with each `risk` are as many as its count. (9)
- The critical customers come first on any page, and each group is in order of id. A display that
  follows the pages gets every selected critical customer before anyone else. An entry has the mark
  exactly when its customer is critical. (11)
- A display that begins after a name that's nobody's id instead, and goes on until `remaining` is 0,
  gets every selected customer whose id comes after that name. (10)
- A customer's `sections` are the first ten at which they're affected, in the order given above,
  and `more_sections` counts the rest. At each, `will_lose` is exact. `may_lose` has every other
  phase that they could really lose there, and none that's disconnected now or would be live.
- A page of more than one customer fits in a datagram and, for another machine, in three times the
  request's size, so it needs no more padding.
- If a page has fewer customers than `limit` though more remain, the rest of the reply takes at most
  half of a datagram, or its lists are cut to 0. That's for a request from this machine, or one of
  21,836 bytes or more. (13)
- A request of 21,836 bytes or more has the same answer worked out for another machine as for this
  one.

**The reply:**
- An accepted request's reply has its supply, counts and loops, less only the names that
  `lists_cut_to` says were cut, and it names a source for each phase that has one. It has a page
  just if one was asked for. Any other request's is a refusal.
- Working it out can't panic while memory lasts, unless it can't be cut to fit in a datagram. That
  it fits is checked on every call, and tested on the largest reply that there can be.
- A datagram gets at most one reply, which goes to its sender. That's worked out from that datagram,
  whether it came from this machine, and the loaded network, or else is `busy` or `needs_padding`.
  Each has that datagram's id. (6)
- No reply to another machine is more than three times the size of its request. Telling another
  machine from this one is only tested, and so is that this one never gets `needs_padding`.

The compiler checks that working out an answer only reads the network and can't reach anything
outside, and that the server sends nothing but replies. (6) Tests also have displays ask, and follow
pages, at once.

**The rest is only tested:**
- Reading and writing JSON, including the fields' names, the phases' letters, a request's id and
  what a name may be.
- That a good snapshot is accepted and a bad one is refused, such as one with a `null` pole (7), and
  which error a refusal gives.
- That no source is listed twice, that a closing has at most one loop on each phase, the order of
  the loops, that a loop's route is a shortest one, that nobody is in `may_lose` unless a route to
  them is cut, and that lists are only cut when they have to be.
- That a page has as many customers as fit, up to `limit`, and that a request with less padding has
  the same cut.
- That marks change nothing but the list's order and its `is_critical` fields. (12) What's proved
  above of the counts, `risk` and `sections` holds whatever the marks are.
- That main serves the snapshot that it read, that the work ends in time and a reply is sent, and
  taking turns under load.
- The Python client above, which a script runs against the built server.

On 3,000 small random networks, the reply's JSON and its list's pages are compared with a model that
tries every state of the unknown switches. Their sections may lack phases, any pole may differ from
its switch, and a request may move one switch's poles in separate changes. Each is then asked
again with some rows marked, and has to give the same reply and the same entries, reordered.

## The code
In src/, wiring.stet has the search, and supply.stet, loss.stet and loops.stet use it on one phase.
gates.stet tells loss.stet which way power could flow. study.stet puts the three phases together,
and listing.stet makes a page of the customers that it counted. network.stet loads a snapshot,
question.stet and protocol.stet read requests and write replies, and main.stet and turns.stet serve
them. The `_terms` files define the words that the claims use, and src/proofs has the lemmas.
`stet prove` keeps the proofs that were slow to find in proofs/found.
