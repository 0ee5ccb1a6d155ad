// Compares a count of flagged customers with the counts that the claims are about.
part of counts

proof fn flags_count_no_more(
  network: Network,
  flags: [Phases],
  is_affected: fn(Phase, Int) -> Bool,
) {
  require flags.size == network.wiring.node_count()
  require every node in 0..flags.size {
    every phase: Phase {
      if flags[node].has(phase) { is_affected(phase, node) }
    }
  }

  claim flagged_count(network, flags) <= customers_where(network, is_affected)
}

proof fn flags_count_no_fewer(
  network: Network,
  flags: [Phases],
  is_affected: fn(Phase, Int) -> Bool,
) {
  require flags.size == network.wiring.node_count()
  require every node in 0..flags.size {
    every phase: Phase {
      if is_affected(phase, node) { flags[node].has(phase) }
    }
  }

  claim flagged_count(network, flags) >= customers_where(network, is_affected)
}

proof fn fewer_flags_count_no_more(network: Network, fewer: [Phases], more: [Phases]) {
  require fewer.size == more.size
  require every node in 0..fewer.size {
    every phase: Phase {
      if fewer[node].has(phase) { more[node].has(phase) }
    }
  }

  claim flagged_count(network, fewer) <= flagged_count(network, more)
}
