// Why a stage that keeps its own leash keeps the whole search's.

part of search

proof fn a_round_keeps_the_longest_leash(
  skeleton: Skeleton,
  stages: [Stage],
  restraint: Restraint?,
  index: Int,
  start: Pose,
  before: Pose,
  after: Pose,
) {
  require 0 <= index < stages.size
  require if restraint is some(each) {
    each.roles.size == stages.size
      and each.strides.size > stages.size
      and each.strides[index] <= each.strides[stages.size]
      and each.longest_leash().is_kept(skeleton, start, before)
      and Tether {
        leash: each.leash(index),
        drag: each.drag,
        role: each.roles[index],
        whirls: each.whirls,
      }.longest_leash().is_kept(skeleton, before, after)
  }

  claim if restraint is some(each) { each.longest_leash().is_kept(skeleton, start, after) }

  if restraint is some(each) {
    doubling_keeps_order(each.strides[index], each.strides[stages.size])
  }
}

pub proof fn doubling_keeps_order(short: F64, long: F64) {
  claim if short <= long { 2.0 * short <= 2.0 * long }
  claim if 0.0 <= long { long <= 2.0 * long }
}
