// Lemmas for the claims in book.stet, and for the server's rules about a book.
part of book

// ## The purse from day to day

spec fn flow_by(flows: [Flow], day: Date) -> Int {
  flows.sum(it => if it.key <= day { it.value } else { 0 })
}

spec fn is_day_by_day(flows: [Flow]) -> Bool {
  opaque

  every later in 0..flows.size {
    every earlier in 0..later { flows[earlier].key < flows[later].key }
  }
}

proof fn sorted_flows(flows: [Flow], by_day: Map<Date, Int>) {
  require is_permutation(flows, by_day.entry_list())
  require every later in 0..flows.size {
    every earlier in 0..later { flows[earlier].key <= flows[later].key }
  }

  claim is_day_by_day(flows)
  claim every day: Date { flow_by(flows, day) == flow_by(by_day.entry_list(), day) } by {
    permutation_sum(flows, by_day.entry_list(), it => if it.key <= day { it.value } else { 0 })
  }

  prove by_day.entry_list().all_distinct(it => it.key)

  permutation_distinct(flows, by_day.entry_list(), it => it.key)
  prove every later in 0..flows.size {
    every earlier in 0..later { flows[earlier].key != flows[later].key }
  }
}

proof fn next_day(flows: [Flow], at: Int) {
  require is_day_by_day(flows) and 0 <= at < flows.size

  spec so_far = flows[..at].sum(it => it.value) + flows[at].value
  claim flow_by(flows, flows[at].key) == so_far
  claim every day: Date {
    flow_by(flows[..at + 1], day)
      == if flows[at].key <= day { so_far } else { flow_by(flows[..at], day) }
  }

  prove every day: Date {
    if flows[at].key <= day { flow_by(flows[..at], day) == flows[..at].sum(it => it.value) }
  } by {
    sum_same(flows[..at], it => if it.key <= day { it.value } else { 0 }, it => it.value)
  }

  spec today = flows[at].key
  sum_bounds(flows[at + 1..], it => if it.key <= today { it.value } else { 0 }, 0, 0)
  sum_join(flows[..at + 1], flows[at + 1..], it => if it.key <= today { it.value } else { 0 })
}
