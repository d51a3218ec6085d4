// How a majority is found, that it lasts, and that two overlap. The other lemmas rest on these.
part of cluster

proof fn heard_count_is_a_lower_bound(heard: [Bool], copies: [Entry], fact: Fact) {
  require heard_show(heard, copies, fact)
  claim heard.count(has_replied => has_replied) <= copies.count(entry => shows(entry, fact))

  if heard.size > 0 {
    heard_count_is_a_lower_bound(heard[..heard.size - 1], copies[..heard.size - 1], fact)
  }
}

proof fn majority_was_heard(heard: [Bool], copies: [Entry], fact: Fact) {
  claim if is_majority(heard) and heard_show(heard, copies, fact) { majority_shows(copies, fact) }

  if heard_show(heard, copies, fact) { heard_count_is_a_lower_bound(heard, copies, fact) }
}

proof fn majority_lasts(earlier: [Entry], later: [Entry], fact: Fact) {
  require fact is :has_reserved(_, _) | :has_stored(_)
  require majority_shows(earlier, fact), all_reached(later, earlier)
  claim majority_shows(later, fact)
}

// Two majorities have a server in common.
proof fn majorities_overlap(copies: [Entry], one: Fact, other: Fact) {
  claim if majority_shows(copies, one) and majority_shows(copies, other) {
    any entry in copies { shows(entry, one) and shows(entry, other) }
  }

  // Two counts that add up to more than the whole share an item.
  counts_overlap(copies, entry => shows(entry, one), entry => shows(entry, other))
}
