// Counts how many times each pallet comes up.
import ./names { Pallet }

pub fn tally(edit times: Map<Pallet, Int>, pallets: [Pallet]) {
  claim every pallet: Pallet {
    (times.get(pallet) else 0) == ((old times).get(pallet) else 0) + times_in(pallets, pallet)
  }

  claim if is_positive(old times) { is_positive(times) }

  for pallet in pallets { times.get_or_insert(pallet, 0) += 1 }
}

pub spec fn is_positive(times: Map<Pallet, Int>) -> Bool {
  every _, number in times { number > 0 }
}

pub spec fn times_in(pallets: [Pallet], pallet: Pallet) -> Int {
  pallets.count(other => other == pallet)
}

pub proof fn lists_each_once(pallets: Set<Pallet>) {
  claim every pallet: Pallet {
    times_in(pallets.keys(), pallet) == if pallets.has(pallet) { 1 } else { 0 }
  }
}
