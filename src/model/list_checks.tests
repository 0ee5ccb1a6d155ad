// Compares a list's entries with the model's losses, and its pages with README.md's rules.
import ../network { Network }
import ../phases { Phase }
import ../question { Request }
import ../snapshot { Snapshot }
import ./messages { Counts, Entry, Page, Reply, Selection, Site, ask, letter, load }
import ./worlds { Losses, Tap }

// A request about a plan, and the reply that it gets without a list.
pub data Trial { plan: Snapshot, network: Network, request: Request, reply: Reply }

pub fn Trial.new(plan: Snapshot, request: Request) -> Trial {
  network = load(plan)
  reply = ask(network, request)
  Trial { plan, network, request, reply }
}

// Apart from its page, the reply has to be the usual one.
fn Trial.page(self, asked: Selection) -> Page {
  reply = ask(@network, @request, asked)
  expect Reply { ..reply, list: none } == @reply
  reply.list else panic("the reply has no list")
}

// A plan has few enough customers for one page.
pub fn Trial.whole_list(self) -> List<Entry> {
  page = @page(Selection { limit: 1000 })
  expect page.remaining == 0
  page.customers
}

// Returns the taps that one field of the entries' sections gives.
fn taps_in(entries: [Entry], field: fn(Site) -> Text?) -> Set<Tap> {
  var taps = Set<Tap>()
  for entry in entries {
    for site in entry.sections {
      written = field(site) else continue
      phases = Phase.all.filter(phase => written.contains(letter(phase)))
      expect not phases.is_empty() and written == phases.map(letter).join("")
      for phase in phases {
        taps.add(Tap { customer: entry.id, section: site.section, phase })
      }
    }
  }

  taps
}

// No customer here has over ten sections, so they're all given.
pub fn check_entries(entries: [Entry], counts: Counts) {
  expect entries.count(entry => entry.risk == "will_lose") == counts.will_lose
  expect entries.count(entry => entry.risk == "may_lose") == counts.may_lose
  for i, entry in entries {
    expect entry.is_critical is none and (i == 0 or entries[i - 1].id < entry.id)
    sites = entry.sections
    expect not sites.is_empty() and Set.of(sites.map(site => copy site.section)).size == sites.size
    expect sites.all(site => site.will_lose is not none or site.may_lose is not none)
    expect sites.map(site => (site.will_lose is none, copy site.section)).is_sorted()
    expect (entry.risk == "will_lose") == sites.any(site => site.will_lose is not none)
  }
}

pub fn check_taps(entries: [Entry], losses: Losses) {
  sure = taps_in(entries, site => site.will_lose)
  unsure = taps_in(entries, site => site.may_lose)
  expect sure == losses.will_lose and not sure.has_any(unsure)
  expect sure.union(unsure).has_all(losses.could_lose) and losses.has_route_cut.has_all(unsure)
}

fn is_critical(plan: Snapshot, id: Str) -> Bool {
  plan.customers.any(row => row.id == id and row.is_critical == true)
}

// What a list that has no marks becomes with those in `plan`.
pub fn with_marks(unmarked: [Entry], plan: Snapshot) -> List<Entry> {
  critical = unmarked.filter(entry => is_critical(plan, entry.id))
  critical.map(entry => Entry { ..entry, is_critical: true })
    + unmarked.filter(entry => not is_critical(plan, entry.id))
}

fn is_selected(plan: Snapshot, asked: Selection, entry: Entry) -> Bool {
  if asked.only is some(risk) and entry.risk != risk { return false }
  after = asked.after else return true
  is_made_up = not plan.customers.any(row => row.id == after)
  if is_made_up { return entry.id > after }
  (entry.is_critical is none, entry.id[..]) > (not is_critical(plan, after), after[..])
}

// Follows the pages from `first` until one is empty. `entries` is what the whole list should be.
pub fn check_pages(trial: Trial, entries: [Entry], first: Selection) {
  var asked = copy first
  loop {
    selected = entries.filter(entry => is_selected(trial.plan, asked, entry))
    page = trial.page(asked)
    expect page.customers == selected.first_items(asked.limit)
    expect page.remaining == selected.size - page.customers.size
    last = page.customers.last() else return
    asked.after = last.id
  }
}
