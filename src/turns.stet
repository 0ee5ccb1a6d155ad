// Keeps one address from holding up the others, by making its requests wait for each other.
import addr { Addr }
import semaphore { Semaphore }
import tasks

const max_running = 2
const max_in_progress = 100
const max_wait = 5s

// Only an address with a request in progress has a line.
pub type Lines { by_address: Map<Addr, Line> = Map(), last_ticket: Int = 0 }
type Line { running: Semaphore, tickets: Set<Int> = Set() }

pub shared port Turns = Lines { join, leave, handle }

pub fn new() -> Lines { Lines {} }

pub unique type Place { address: Addr, ticket: Int } cleanup Turns.leave(address, ticket)

fn Lines.line_of(edit self, address: Addr) -> edit Line {
  @by_address.get_or_insert_by(address, () => Line { running: Semaphore.new(max_running) })
}

fn Lines.join(edit self, address: Addr) -> Place? {
  @last_ticket += 1
  ticket = @last_ticket
  edit line = @line_of(address)
  if line.tickets.size >= max_in_progress { return none }
  line.tickets.add(ticket)
  Place { address, ticket }
}

fn Lines.leave(edit self, address: Addr, ticket: Int) {
  edit line = @by_address.get(address) else return
  line.tickets.swap_remove(ticket)
  if line.tickets.is_empty() { @by_address.swap_remove(address) }
}

fn Lines.handle(edit self, address: Addr, request: semaphore.Request) -> semaphore.Response {
  @line_of(address).running.handle(request)
}

// Runs `work` when it's this address's turn. Returns none if too many of its requests are waiting,
// or the wait is too long.
pub fn in_turn<R: Owned>(address: Addr, work: fn() -> R?) -> R? {
  _place = try Turns.join(address)
  semaphore.with_permit_from(request => Turns.handle(address, request), max_wait, work) catch _ {
    none
  }
}
