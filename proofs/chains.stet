// The steps of the proofs in chains.stet.

part of chains

proof fn follows_link<K: Hashable, V: Copy + Owned>(
  chains: Chains<K, V>,
  queue: [Link],
  done: Int,
) {
  require 0 <= done < queue.size, chains.is_in_use(queue[done])

  spec node = chains.nodes.items[queue[done]]
  spec after = if node.next == no_link { queue } else { queue + [node.next] }
  claim node.next == no_link or chains.is_in_use(node.next)
  claim every entry: Entry<K, V> {
    chains.count_in(queue[done..], entry)
      == chains.count_in(after[done + 1..], entry) + Int(identical(entry, node.entry()))
  }

  prove identical(chains.entries_from(queue[done]), chains.entries_from(node.next) + [node.entry()])

  rest = queue[done + 1..]
  prove queue[done..] == [queue[done]] + rest
  prove after[done + 1..] == if node.next == no_link { rest } else { rest + [node.next] }
}

pub proof fn starts_whole_chain<K: Hashable, V: Copy + Owned>(
  chains: Chains<K, V>,
  first: Link,
  chain: Size,
) {
  require chains.starts_at(first, chain)
  claim if first == no_link {
    chains.entries[chain].size == 0
  } else {
    chains.is_in_use(first) and identical(chains.entries_from(first), chains.entries[chain])
  }
}
