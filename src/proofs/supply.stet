part of supply

spec fn is_subset(fewer: [Bool], more: [Bool]) -> Bool {
  fewer.size == more.size and every i in 0..fewer.size {
    if fewer[i] { more[i] }
  }
}

proof fn closing_keeps_within(
  links: [Link],
  fewer: [Bool],
  more: [Bool],
  start: Size,
  node: Int,
  steps: Int,
) {
  require is_subset(fewer, more)
  claim if is_within(links, fewer, start, node, steps) {
    is_within(links, more, start, node, steps)
  }

  decreases steps

  if steps > 0 {
    closing_keeps_within(links, fewer, more, start, node, steps - 1)
    prove every link in links {
      (if is_within(links, fewer, start, link.from, steps - 1) {
        is_within(links, more, start, link.from, steps - 1)
      })
        and (if is_within(links, fewer, start, link.to, steps - 1) {
          is_within(links, more, start, link.to, steps - 1)
        })
    } by {
      closing_keeps_within(links, fewer, more, start, link.from, steps - 1)
      closing_keeps_within(links, fewer, more, start, link.to, steps - 1)
    }
  }
}

pub proof fn closing_keeps_joined(
  links: [Link],
  fewer: [Bool],
  more: [Bool],
  start: Size,
  node: Int,
) {
  require is_subset(fewer, more)
  claim if is_joined(links, fewer, start, node) { is_joined(links, more, start, node) }

  prove every steps: Steps {
    if is_within(links, fewer, start, node, steps.count) {
      is_within(links, more, start, node, steps.count)
    }
  } by {
    closing_keeps_within(links, fewer, more, start, node, steps.count)
  }
}
