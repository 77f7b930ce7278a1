// Folds changes that have the same chain into groups.
import ./analysis { Analysis, ChainId }

pub type Reason = chain(ChainId) | unexplained

// `members` are positions in the log, the earliest first.
pub data Group { reason: Reason, members: List<Size> }

pub fn reason_for(study: Analysis, index: Size) -> Reason {
  if study.is_unexplained(index) { :unexplained } else { :chain(study.chain_of[index]) }
}

// Returns the groups of the changes in `shown`, the largest first.
pub fn fold(study: Analysis, shown: [Size]) -> List<Group> {
  // Each change is in a group, and in no other.
  claim every index in shown {
    any group in result { group.members.has(index) }
  }

  claim every j in 0..result.size {
    every i in 0..j {
      every index in result[i].members { not result[j].members.has(index) }
    }
  }

  // A group has just the changes that have its reason, and no other group has that reason.
  claim every group in result {
    group.members.size > 0
      and group.members == shown.filter(index => reason_for(study, index) == group.reason)
  }

  claim every j in 0..result.size {
    every i in 0..j { result[i].reason != result[j].reason }
  }

  by_reason = shown.group_by(index => reason_for(study, index))
  var groups = by_reason.map((reason, members) => Group { reason, members })
  groups.sort_by(group => -group.members.size)
  groups
}
