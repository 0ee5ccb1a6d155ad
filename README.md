# Feeder Supply Trace

This UDP server tells control room displays what feeds a stretch of power line, and who would lose
supply if certain switches changed. It works from a snapshot, which is a file that describes the
network at one moment. Its answers are for planning, and it operates no equipment.

- A **section** is a stretch of line. Switches and permanent joints connect sections, and customers
  take supply from them.
- A **phase** is one of the three conductors, A, B and C, and each is traced separately. A switch
  has a pole for each of its phases, which may be open, closed or unknown.
- A **source** is a place where power enters a section from the grid.
- A **loop** is made by closing a switch between two points that are already joined. Joining two
  sources is a loop too, since the grid behind them completes it.

## An example
Build the server, and start it on the demo town:

    stet build
    tmp/main --listen 127.0.0.1:7400 --snapshot demo/town.json

In a second terminal that runs bash, ask about the section farm-spur, and who loses supply if the
switch N1 opens:

    exec 3<>/dev/udp/127.0.0.1/7400
    echo '{"id":"7","section":"farm-spur","changes":[{"switch":"N1","action":"open"}],"list":{}}' >&3
    dd bs=64k count=1 status=none <&3

This is the reply, with line breaks added:

    {"reply_to":"7","snapshot":"town-0600","section":"farm-spur",
     "phases":[{"phase":"B",
       "before":{"supply":"live","sources":["north"],"possible_sources":[]},
       "after":{"supply":"disconnected","sources":[],"possible_sources":[]}}],
     "loops":[],
     "customers":{"affected":5,"will_lose":4,"may_lose":1},
     "list":{"customers":[
       {"id":"bakery","risk":"will_lose","sections":[{"section":"high-st","will_lose":"ABC"}]},
       {"id":"clinic","risk":"will_lose","sections":[
         {"section":"high-st","will_lose":"BC"},{"section":"market","will_lose":"A"}]},
       {"id":"crusher","risk":"may_lose","sections":[{"section":"quarry","may_lose":"ABC"}]},
       {"id":"farm","risk":"will_lose","sections":[{"section":"farm-spur","will_lose":"B"}]},
       {"id":"flat","risk":"will_lose","sections":[{"section":"market","will_lose":"A"}]}],
      "remaining":0}}

The spur carries only phase B. The source north feeds it now, and opening N1 would disconnect it.
That makes no loop. Across the town, four customers would lose supply. A fifth, the crusher, only
may, because a switch of unknown position leads to it, so it might have none now.

## Requests
A request is one datagram of JSON, and so is its reply. It has an `id`, a `section`, and optionally
a `list` and up to 64 `changes`. A change's `action` is `open` or `close`, and it moves all of its
switch's poles unless it gives `phases`, as in `"phases":"AC"`.

| In the reply | Meaning |
|-|-|
| `phases` | Each phase that the section carries, `before` the changes and `after` them all |
| `supply` | `live`, `disconnected`, or `uncertain` if it depends on an unknown switch |
| `possible_sources` | The sources that feed it only if some unknown switch is closed |
| `loops` | The loops that the changes make, anywhere in the network |
| `will_lose` | Customers, anywhere in the network, with a phase that's live and would be disconnected |
| `may_lose` | Other customers who could lose a phase, depending on unknown switches |
| `affected` | Those two added together |

A loop gives the switch that it's `closed_by`, its `phases`, its other `switches`, and its `sources`
if it joins two. Its `is_certain` is false if it needs an unknown switch. It has
`"is_temporary":true` if a later change opens it again, and its certainty and names are then those
at its closing. So closing a tie and then opening the old feed lists a loop, and the other order
doesn't.

A refusal looks like `{"reply_to":"7","error":"unknown_switch","detail":"N9"}`. The other errors are
`bad_request`, `unknown_section`, `unknown_pole`, `repeated_pole`, `too_many_changes` and `busy`. A
datagram gets no reply unless it's a JSON object whose `id` is a name (see "Snapshots"). If no reply
comes, it's safe to ask again.

### Padding
Another machine is never sent more than three times what it sent, so that a forged address can't be
used for a flood. A display there should pad its requests with spaces, or it may get
`{"reply_to":"7","error":"needs_padding","min_size":132}`.

Without a `list`, about 1,200 bytes is usually enough. With one, always pad to 21,836 bytes, which
is enough for any reply. With less, pages get shorter without warning, and the server traces the
network again for each. A list's `min_size` only makes room for one customer.

### What an answer doesn't tell you
- An outage partway through the changes isn't counted or listed.
- Only the section that you ask about has its supply given. Nothing says that a plan would make
  another section live, though a crew could be there.
- `may_lose` can include customers who'd be safe, but only if a route to them is cut and their other
  routes all need an unknown switch. So a closed bypass may not clear one whose supply is already
  uncertain.
- A loop gives one shortest route, so an uncertain one might also join sources that it doesn't name.
- A closing has at most one loop on each phase. An uncertain one that lasts is listed in place of a
  temporary one, even if that's certain.
- An unknown switch that the request closes counts as open until then, so a loop that might run
  through it earlier isn't reported.

To see each step of a plan as it would stand when it's made, ask about it with just the changes
before it.

## Lists
A request with a `list` object also gets a page of the affected customers. The object's fields are
optional, and a `null` for it or for one of them is as if it were left out.

| In `list` | Meaning |
|-|-|
| `limit` | The most customers wanted, from 1 to 1,000. The default is 100 |
| `only` | `will_lose` or `may_lose`, for just the customers in that count. The default is both |
| `after` | The name after which the page begins |

Critical customers come first, whatever their `risk`, and then the others. Each group is in the
order of its ids' UTF-8 bytes.

| In the page | Meaning |
|-|-|
| `is_critical` | Only there, as `true`, for a critical customer |
| `risk` | The count that the customer is in |
| `sections` | The first ten sections at which they're affected. Those with a `will_lose` come first, and each group is in order of id |
| `will_lose` | The phases that they take there which are live and would be disconnected, if any |
| `may_lose` | The others that they take there and could lose, if any |
| `more_sections` | How many sections were left out, if any |
| `remaining` | How many more customers the request selects |

If `after` is a customer's id, the page begins after their place in the list's order, whether or not
the request selects them. A made-up name selects the customers with later ids, critical ones first,
and only applies to its own page. So a page that then follows a critical customer may have ids from
before that name, and more may remain than the last page said.

To fetch a whole list, ask without `after`. Then repeat the request with the page's last id as
`after`, until `remaining` is 0. Begin again if `snapshot` changes between pages. The server keeps
nothing between pages, so they may be asked for in any order, or twice. This Python client fetches a
whole list:

    import json, socket

    server = socket.socket(type=socket.SOCK_DGRAM)
    server.connect(("127.0.0.1", 7400))
    server.settimeout(35)

    question = {"section": "market", "changes": [{"switch": "N1", "action": "open"}]}
    size = 21836  # This gets full pages from any machine.
    customers, snapshot, asked = [], None, 0
    while True:
        asked += 1
        after = customers[-1]["id"] if customers else None
        request = {"id": str(asked), **question, "list": {"limit": 1000, "after": after}}
        server.send(json.dumps(request).encode().ljust(size))
        while (reply := json.loads(server.recv(65507)))["reply_to"] != request["id"]:
            pass
        if "error" in reply:
            raise SystemExit(reply)
        elif customers and reply["snapshot"] != snapshot:
            customers = []
        else:
            snapshot = reply["snapshot"]
            customers += reply["list"]["customers"]
            if reply["list"]["remaining"] == 0:
                break

    print([customer["id"] for customer in customers])

### When a reply is too large
If a reply wouldn't fit in a datagram, with any page as long as its `limit` allows, its lists of
sources and switches are cut to 256 names, and then to 64, 16, 4 and 0. That stops as soon as it
fits, or takes at most 32,753 bytes (half of a datagram) without its page. `lists_cut_to` then gives
the size. The lists in `phases` always keep their first four names, and every loop and count is
kept. Where the request came from and its padding make no difference to the cut. To see more of the
loops' names, ask without `list`.

The page then has as many customers as fit in the datagram and in what padding allows. So it may
have fewer than `limit`, but it has one if any is selected.

## Snapshots
[demo/town.json](demo/town.json) is a sample. A name or id is 1 to 64 bytes of text with no control
characters (U+0000 to U+001F, and U+007F to U+009F), and `phases` is some of the letters `ABC`.
Fields in brackets are optional.

| Field | What it holds |
|-|-|
| `name` | A label, which every answer repeats |
| `sections` | `id`, [`phases`], which are all three by default |
| `sources` | `id`, `section`, [`phases`], which are the section's by default |
| `switches` | `id`, `from`, `to`, `position` (`open`, `closed` or `unknown`), [`phases`], which by default are all that both ends carry, and [`poles`] for those that differ, as in `{"B":"open"}` |
| [`joints`] | `from`, `to`, [`phases`] |
| `customers` | `id`, `section`, `phases`, [`is_critical`]. Rows with the same id are one customer |

Write a lost reading as `unknown`, for a switch or for one pole.

Mark a customer who must be phoned first, such as a hospital, with `"is_critical":true` on any of
their rows, whether or not that row would lose supply. Left out or `null`, it's `false`. The mark
only moves an affected customer up the list.

Give each snapshot its own `name`, so that a display can tell when it changes. That includes one in
which only the marks differ, or a list that's being fetched could skip critical customers.

The server doesn't start, and says which list or row is at fault, if:
- The snapshot has no source, no switch or no customer.
- A customer's id begins or ends with a space (U+0020).
- A mark isn't `true`, `false` or `null`.
- A pole is `null`.

Ids are otherwise compared byte for byte. So `clinic` and `Clinic` are two customers, and so are two
that differ only in a no-break space or in how an accent is encoded.

Other lost rows can't be noticed, unless they're sections that another row names. If an export drops
just some of the sources, switches or joints, a live line may be called disconnected. A customer
whom it drops is never counted or listed.

## Running the server
There's no sign-in or encryption, so listen only on a network that you trust. The snapshot is read
once, so restart the server to load another. SIGTERM stops it. It exits with 2 for a bad option or
snapshot, and with 1 if the socket fails.

With 200,000 sections and a million customers, it starts in a second or less and uses 290 MB at its
peak. A usual request takes about 80 ms, and a page adds 10 to 40. One that makes 64 loops takes 2
to 3 seconds for each page, and so can one with that many closings and a later opening, even if they
make no loop. That depends on the machine and on the order of the snapshot's rows, and has been as
much as 18 seconds. A request that takes 30 seconds gets `busy`, so on a larger network the heaviest
may never be answered.

## What's proved, and what's tested
Run the checks with these commands. The scripts need python3.

    stet prove --thorough
    stet test --thorough --scripts

The proofs run from an accepted snapshot and a request, once they've been read as JSON, to the reply
that's handed to the JSON writer. They're subject to "What an answer doesn't tell you". The numbers
are those of the rules in [NOTES.md](NOTES.md).
- The network has just the snapshot's rows, positions and marks. It has a source, a switch and a
  customer, and no customer's id has a space at an end. (7)
- A request is accepted exactly when its section, switches and poles are there, it moves no pole
  twice, and it has at most 64 changes.
- Each phase's supply and sources are right. One that an unknown switch could feed is never called
  disconnected. (1, 2)
- `will_lose` is exact. `affected` is never too low, however the unknown switches really stand, and
  nobody is counted twice. (3, 4)
- Closing a switch across what closed switches join is reported as a loop. Its certainty and names
  are right, and one that lasts is never called temporary. No two loops differ only in their phases,
  unless names were cut. (5, 8)
- Following the pages from the first always ends. It lists each selected customer once, in order,
  and agrees with the counts. Following them from a made-up name skips no selected customer whose id
  comes after it. (9, 10, 11)
- At each section that a page gives, `will_lose` is exact and `may_lose` leaves out no other phase
  that could be lost.
- A reply leaves out only what it says was cut or remains. If the datagram shortens a page, the rest
  takes at most half of it or is cut to 0. That's for a request from this machine or one padded to
  21,836 bytes, which gets the same answer from anywhere. (13)
- A datagram gets at most one reply, which goes to its sender and has its id. No other request can
  alter its answer, and the server sends nothing else. (6)
- No reply to another machine is more than three times the size of its request.
- Working out a reply can't panic while memory lasts, unless it can't be cut to fit a datagram. That
  it fits is checked on every call, and tested on the largest reply that there can be.

The rest is only tested, including:
- Reading and writing JSON, which snapshots are refused, and which error a refusal gives.
- That no source is listed twice, that a closing has at most one loop on each phase, the loops'
  order, that a route is a shortest one, and that nobody is in `may_lose` unless a route is cut.
- That lists are only cut when they have to be, that less padding gives the same cut, and that a
  page has as many customers as fit.
- That marks change nothing but a list's order and its `is_critical` fields. (12)
- That the server uses the snapshot that it read, tells another machine from this one, never asks
  this one for padding, replies in time, and takes turns under load.
- The Python client, which a script runs against the built server.

The tests also compare the replies and pages on 3,000 small random networks with those of a model
that tries every state of the unknown switches.

## The code
| Job | Modules in src/ |
|-|-|
| Loading a snapshot | snapshot, network, sections, customers, faults |
| Tracing one phase | phases, wiring, supply, changes, loss, gates |
| Answering a question | question, sources, loops and counts, which study puts together, and listing |
| Making the reply | protocol, fitting, padding, refusals |
| Serving | main, turns |

Each module's tests are beside it, and src/model.tests uses the model in src/model. The `_terms`
files define the words that the claims use, and src/proofs has the lemmas. `stet prove` keeps the
proofs that were slow to find in proofs/found.
