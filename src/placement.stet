// Chooses wells, so that a bad tip, a bad row or a drying edge can't bias all of an assay's
// repeats in the same way.
import random
import ./wells { Well }

fn clash(a: Well, b: Well) -> Int {
  if a == b { return 1000 }
  shares_line = wells.row(a) == wells.row(b) or wells.column(a) == wells.column(b)
  shares_edge = wells.is_on_edge(a) and wells.is_on_edge(b)
  (if shares_line { 50 } else { 0 }) + (if shares_edge { 1 } else { 0 })
}

fn cost(well: Well, earlier: [Well]) -> Int { earlier.sum(other => clash(well, other)) }

// Returns a different sample well for each repeat, given the wells that its assay has had before.
// It starts from a shuffle, and swaps wells for as long as that helps.
pub fn choose_wells(earlier: [List<Well>], seed: Int) -> List<Well> {
  require earlier.size <= wells.for_samples
  claim result.size == earlier.size and result.all_distinct(well => well)
  claim every well in result { not wells.is_control(well) }

  // Repeat i has order[i], and the wells after the last repeat's are free.
  var order = wells.sample_wells, rng = random.new(seed)
  rng.shuffle(edit order)

  var has_improved = true
  while has_improved {
    invariant is_permutation(order, wells.sample_wells)

    has_improved = false
    for i, mine in earlier {
      for j in 0..order.size {
        my_cost = cost(order[i], mine)
        if my_cost == 0 { break }

        var gain = my_cost - cost(order[j], mine)
        if earlier.get(j) is some(theirs) {
          gain += cost(order[j], theirs) - cost(order[i], theirs)
        }

        if gain > 0 {
          order.swap(i, j)
          has_improved = true
        }
      }
    }
  }

  proof wells.sample_wells_are_free()
  proof permutation_distinct(order, wells.sample_wells, well => well)
  order.truncate(earlier.size)
  order
}
