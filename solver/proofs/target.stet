// Why a target's stages are the same with and without the lower ranks.

part of target

// Taking away the ranks below a target's takes away the stages after its own, and changes no other.
pub proof fn lower_ranks_come_last(
  targets: [Target],
  target: Target,
  skeleton: Skeleton,
  placement: Transform,
) {
  spec all = stages_of(targets, skeleton, placement)
  spec higher = stages_of(at_least(targets, target.rank), skeleton, placement)

  require any other in targets { identical(other, target) }
  require stages_of(targets, skeleton, placement) returns _
  require stages_of(at_least(targets, target.rank), skeleton, placement) returns _

  claim 2 <= higher.size <= all.size and identical(higher, all[..higher.size])
  claim every stage in higher { stage.rank >= target.rank }
  claim not higher[higher.size - 2].is_for_rotations and target.is_in(higher[higher.size - 2])
  claim higher[higher.size - 1].is_for_rotations and target.is_in(higher[higher.size - 1])

  kept = at_least(targets, target.rank)
  (ranks, kept_ranks) = (ranks_of(targets), ranks_of(kept))
  prove every rank: Int {
    kept_ranks.has(rank) == (ranks.has(rank) and rank >= target.rank)
  }

  the_greatest_are_first(ranks, kept_ranks, target.rank)
  prove kept_ranks[kept_ranks.size - 1] == target.rank
  prove every rank in kept_ranks { identical(of_rank(kept, rank), of_rank(targets, rank)) } by {
    filtering_twice(targets, target.rank, rank)
  }
}

proof fn filtering_twice(targets: [Target], least: Int, rank: Int) {
  require rank >= least

  claim identical(
    targets.filter(target => target.rank >= least).filter(target => target.rank == rank),
    targets.filter(target => target.rank == rank),
  )
}

spec fn descends(ranks: [Int]) -> Bool {
  every i in 0..ranks.size {
    every j in i + 1..ranks.size { ranks[i] > ranks[j] }
  }
}

proof fn the_greatest_are_first(all: [Int], kept: [Int], least: Int) {
  require descends(all), descends(kept)
  require every rank in kept { all.has(rank) and rank >= least }
  require every rank in all {
    if rank >= least { kept.has(rank) }
  }

  claim kept.size <= all.size and kept == all[..kept.size]

  prove every i in 0..kept.size { i < all.size and kept[i] == all[i] }
}
