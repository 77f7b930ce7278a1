// Folds changes that have the same chain into groups.
import ./analysis { Analysis, ChainId }
import ./incidents

pub type Reason = chain(ChainId) | unexplained

// `members` are positions in the log, the earliest first. An incident counts if any of its changes
// is a member. The rest may have another chain, or be hidden by the filter.
pub data Group { reason: Reason, members: List<Size>, incident_count: Size }

pub spec fn is_ascending(changes: [Size]) -> Bool {
  every j in 0..changes.size {
    every i in 0..j { changes[i] < changes[j] }
  }
}

// The two changes have the same chain all the way back, or nothing explains either.
pub spec fn belong_together(study: Analysis, a: Size, b: Size) -> Bool {
  if study.lacks_a_cause(a) or study.lacks_a_cause(b) {
    study.lacks_a_cause(a) and study.lacks_a_cause(b)
  } else {
    study.are_alike(a, b)
  }
}

pub spec fn has_reason(study: Analysis, index: Size, reason: Reason) -> Bool {
  index < study.chain_of.size and match reason {
    :chain(id) => id == study.chain_of[index] and not study.lacks_a_cause(index)
    :unexplained => study.lacks_a_cause(index)
  }
}

pub fn reason_for(study: Analysis, index: Size) -> Reason {
  claim has_reason(study, index, result)

  if study.is_unexplained(index) { :unexplained } else { :chain(study.chain_of[index]) }
}

// `starts` has the position of each member that fades link to none before it, once and in order.
// Each of the others is linked to the member just before it.
pub spec fn are_incident_starts(study: Analysis, members: [Size], starts: [Size]) -> Bool {
  is_ascending(starts)
    and (every at in starts {
      at < members.size and every earlier in 0..at {
        not incidents.are_linked(study.home, study.log, members[earlier], members[at])
      }
    })
    and every at in 0..members.size {
      starts.has(at)
        or (at > 0 and incidents.are_linked(study.home, study.log, members[at - 1], members[at]))
    }
}

// Returns where each incident starts among a group's members. An incident's changes are neighbors
// there, since they follow each other on one light, and a chain's group has only one device.
pub fn incident_starts(study: Analysis, members: [Size]) -> List<Size> {
  claim every reason: Reason {
    if is_ascending(members) and every index in members { has_reason(study, index, reason) } {
      are_incident_starts(study, members, result)
    }
  }

  claim if is_ascending(members) and incidents.has_no_fade(study.home) {
    result.size == members.size
  }

  List
    .filled_by(members.size, at => Size(at))
    .filter(at => at == 0 or not study.are_one_incident(members[at - 1], members[at]))
}

// Returns the groups of the changes in `shown`, the one with the most incidents first.
pub fn fold(study: Analysis, shown: [Size]) -> List<Group> {
  // Each change is in a group, and in no other.
  claim every index in shown {
    any group in result { group.members.has(index) }
  }

  claim every j in 0..result.size {
    every i in 0..j {
      every index in result[i].members { not result[j].members.has(index) }
    }
  }

  // A group has just the changes that have its reason, and no other group has that reason.
  claim every group in result {
    group.members.size > 0
      and group.members == shown.filter(index => reason_for(study, index) == group.reason)
  }

  claim every j in 0..result.size {
    every i in 0..j { result[i].reason != result[j].reason }
  }

  claim every group in result {
    every index: Size {
      group.members.has(index) == (shown.has(index) and has_reason(study, index, group.reason))
    }
  }

  // The same, in terms of the causes themselves.
  claim every group in result {
    every member in group.members {
      (group.reason is :unexplained) == study.lacks_a_cause(member) and every other in shown {
        group.members.has(other) == belong_together(study, member, other)
      }
    }
  }

  claim if is_ascending(shown) {
    every group in result { is_ascending(group.members) }
  }

  claim every group in result {
    group.incident_count == incident_starts(study, group.members).size
  }

  claim every i in 1..result.size { result[i - 1].incident_count >= result[i].incident_count }

  by_reason = shown.group_by(index => reason_for(study, index))
  prove every index in shown { reason_for(study, index) returns _ }
  prove every reason, members in by_reason {
    every index in members { has_reason(study, index, reason) }
  }

  // Each group keeps the order of `shown`. Without this step, the proof takes a long search.
  prove every _, members in by_reason {
    if is_ascending(shown) { is_ascending(members) }
  }

  var groups = by_reason.map((reason, members) => {
    Group { reason, members, incident_count: incident_starts(study, members).size }
  })

  groups.sort_by(group => -group.incident_count)
  prove every group in groups {
    every index in group.members { has_reason(study, index, group.reason) }
  }

  prove every group in groups {
    every index in shown {
      group.members.has(index) == has_reason(study, index, group.reason)
    }
  }

  groups
}
