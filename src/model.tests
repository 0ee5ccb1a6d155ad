// Compares the replies on small random networks with those of the slow model in model/worlds.tests.
import random
import ./model/drawing { some_limit, some_plan, some_request, some_selection, with_some_marks }
import ./model/list_checks { Trial, check_entries, check_pages, check_taps, with_marks }
import ./model/loop_checks { check_loops }
import ./model/messages { Counts, Entry, Selection, letter }
import ./model/worlds {
  Losses, customer_count, expected_feed, expected_losses, is_carried, wires_on, worlds_of,
}
import ./phases { Phase }

fn check_heading(trial: Trial) {
  Trial { plan, request, reply, .. } = trial
  expect reply.reply_to == request.id and reply.section == request.section
  expect reply.snapshot == plan.name and reply.list is none
}

fn check_supply(trial: Trial) {
  Trial { plan, request, reply, .. } = trial
  carried = Phase.all.filter(phase => is_carried(plan, request.section, phase))
  expect reply.phases.map(given => given.phase) == carried.map(letter)
  for i, given in reply.phases {
    worlds = worlds_of(wires_on(plan, request.changes, carried[i]))
    expect given.before
      == expected_feed(plan, worlds.map(world => copy world.before), request.section)
    expect given.after
      == expected_feed(plan, worlds.map(world => copy world.after), request.section)
  }
}

fn check_counts(counts: Counts, losses: Losses) {
  expect counts.will_lose == customer_count(losses.will_lose)
  expect counts.may_lose == counts.affected - counts.will_lose
  expect customer_count(losses.could_lose) <= counts.affected
  expect counts.affected <= customer_count(losses.has_route_cut)
}

// Pages through the whole list, and then through some of it.
fn check_paging(edit rng: random.Rng, trial: Trial, entries: [Entry]) {
  check_pages(trial, entries, Selection { limit: some_limit(edit rng) })
  check_pages(trial, entries, some_selection(edit rng))
}

test "replies agree with a model that tries every state of the unknown switches" {
  set_time_limit(120s)
  for seed in 0..3000 {
    var rng = random.new(seed)
    plan = some_plan(edit rng)
    request = some_request(edit rng, plan)
    trial = Trial.new(plan, request)
    check_heading(trial)
    check_supply(trial)
    check_loops(trial.reply, plan, request.changes)

    losses = expected_losses(plan, request.changes)
    check_counts(trial.reply.customers, losses)

    entries = trial.whole_list()
    check_entries(entries, trial.reply.customers)
    check_taps(entries, losses)
    check_paging(edit rng, trial, entries)

    // Marks change nothing but the list's order and its `is_critical` fields.
    marked = Trial.new(with_some_marks(edit rng, plan), request)
    expect marked.reply == trial.reply
    check_paging(edit rng, marked, with_marks(entries, marked.plan))
  }
}
