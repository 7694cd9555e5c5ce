// Why the crossovers are read and repaired correctly.
part of crossovers

// In a sound branch, each recorded lead's child has the winner all through its stretch.
pub proof fn recorded_leads_are_true(branch: Subtree, children: [Child], recorded: [Lead]) {
  require branch.node is :branch(own) and own == children, branch.is_sound(:by_rate)
  require are_recorded(recorded, children)
  claim recorded.size > 0 and position(recorded[0].start) == 0 and leads.are_rising(recorded)
  claim children.size == branch.below.size
  claim every k in 0..recorded.size {
    every point: Point {
      if covers(recorded, k, point) {
        branch.best_rank(point) == branch.below[recorded[k].entry].best_rank(point)
      }
    }
  } by {
    prove leads.are_rising(recorded)
    subtree.leader_has_the_winner(branch, children, recorded[k].entry, point)
  }
}
