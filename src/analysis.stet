// A home and its log, with the chain of causes behind each change.
import ./causes { Cause }
import ./dropouts { Dropout }
import ./home { DeviceId, Home }
import ./incidents
import ./timeline { Timeline }

pub type ChainId = index of Analysis.chains

// The shape of an explanation, without its times. It has no links if the device is an input, or if
// no rule fits. Each shape is stored once, so two changes have the same chain all the way back just
// when they have the same ChainId.
pub data Chain { device: DeviceId, links: List<Link>, dropout: Dropout? }

// One of the device's effects, and the chain of the change that triggered it, if one did.
pub data Link { effect: Size, source: ChainId? }

pub type Analysis {
  pub readonly home: Home,
  pub readonly log: Timeline,
  pub readonly chains: List<Chain> = [],
  // The chain of each change in the log.
  pub readonly chain_of: List<ChainId> = [],
  // For each change in the log, the position of the change that starts its incident.
  pub readonly incident_of: List<Size> = [],
}
  claim @chain_of.size <= @log.changes.size
  claim every index, id in @chain_of {
    Int(id) < @chains.size and is_chain_of(@home, @log, @chain_of, index, @chains[id])
  }

  // A chain can be written in only one way, and is stored once.
  claim every chain in @chains { is_in_order(chain.links) }
  claim every j in 0..@chains.size {
    every i in 0..j { @chains[i] != @chains[j] }
  }

  // An incident goes back as far as fades link it, and no further.
  claim @incident_of.size == @chain_of.size
  claim every index, first in @incident_of {
    incidents.are_linked(@home, @log, first, index)
      and not incidents.continues_fade(@home, @log, first)
  }

pub fn Chain.cause_count(self) -> Int {
  @links.size + if @dropout is none { 0 } else { 1 }
}

fn Link.key(self) -> (Size, Int) { (@effect, @source.map(id => Int(id)) else -1) }

spec fn is_in_order(links: [Link]) -> Bool {
  every j in 0..links.size {
    every i in 0..j { links[i].key() < links[j].key() }
  }
}

// The link has the cause's effect, and the chain of the change that triggered it.
pub spec fn is_link_for(chain_of: [ChainId], cause: Cause, link: Link) -> Bool {
  link.effect == cause.effect and match cause.triggering.source {
    some(source) => source < chain_of.size and link.source == chain_of[source]
    none => link.source is none
  }
}

// The chain has a link for each cause that fits the change, and no others, and the change's
// dropout.
pub spec fn is_chain_of(
  known: Home,
  log: Timeline,
  chain_of: [ChainId],
  index: Size,
  chain: Chain,
) -> Bool {
  index < log.changes.size
    and chain.device == log.changes[index].device
    and (every dropout: Dropout {
      (chain.dropout == dropout) == dropouts.fits(known, log, index, dropout)
    })
    and (every cause: Cause {
      if causes.fits(known, log, index, cause) {
        any link in chain.links { is_link_for(chain_of, cause, link) }
      }
    })
    and every link in chain.links {
      any cause: Cause {
        causes.fits(known, log, index, cause) and is_link_for(chain_of, cause, link)
      }
    }
}

// A cause's source always comes earlier in the log, so one pass is enough, even if rules trigger
// each other in a circle.
pub fn Analysis.new(take known: Home, take log: Timeline) -> Analysis {
  claim identical(result.home, known) and identical(result.log, log)
  claim result.chain_of.size == log.changes.size

  var analysis = Analysis { home: known, log }, ids = Map<Chain, ChainId>()
  for index in 0..analysis.log.changes.size {
    invariant analysis.chain_of.size == index
    invariant every chain, id in ids {
      Int(id) < analysis.chains.size and analysis.chains[id] == chain
    }

    invariant every chain in analysis.chains { ids.has(chain) }

    found = causes.causes_of(analysis.home, analysis.log, index)
    previous = incidents.continued_from(analysis.home, analysis.log, index, found)
    chain = analysis.next_chain(index, found)
    id = ids.get_or_insert_by(chain, () => {
      analysis.chains.push(chain)
      ChainId.at(analysis.chains, analysis.chains.size - 1)
    })

    analysis.chain_of.push(id)
    analysis.incident_of.push(previous.map(earlier => analysis.incident_of[earlier]) else index)
  }

  analysis
}

// A sensor that flickers can trigger a rule twice in the same way, which is still one link.
fn Analysis.next_chain(self, index: Size, found: [Cause]) -> Chain {
  require index < @log.changes.size
  proved require causes.are_all_causes(@home, @log, index, found)
  claim is_chain_of(@home, @log, @chain_of, index, result)
  claim is_in_order(result.links)

  var links = found.map(cause => Link {
    effect: cause.effect,
    source: cause.triggering.source.map(source => @chain_of[source]),
  })

  links.sort_by(link => link.key())
  links.dedup()
  dropout = dropouts.dropout_of(@home, @log, index)
  Chain { device: @log.changes[index].device, links, dropout }
}

// A cause that fits the change at `index` has this link.
pub spec fn Analysis.has_link(self, index: Size, link: Link) -> Bool {
  any cause: Cause {
    causes.fits(@home, @log, index, cause) and is_link_for(@chain_of, cause, link)
  }
}

// Two changes are of one device, and have the same causes but for their times and their order.
pub spec fn Analysis.are_alike(self, a: Size, b: Size) -> Bool {
  a < @log.changes.size
    and b < @log.changes.size
    and @log.changes[a].device == @log.changes[b].device
    and (every dropout: Dropout {
      dropouts.fits(@home, @log, a, dropout) == dropouts.fits(@home, @log, b, dropout)
    })
    and every link: Link { @has_link(a, link) == @has_link(b, link) }
}

pub proof fn alike_changes_share_a_chain(study: Analysis, a: Size, b: Size) {
  about study.are_alike(a, b)

  require a < study.chain_of.size, b < study.chain_of.size

  claim (study.chain_of[a] == study.chain_of[b]) == study.are_alike(a, b)

  // Alike changes have the same links, and there's only one way to put those in order.
  first = study.chains[study.chain_of[a]].links
  second = study.chains[study.chain_of[b]].links
  if study.are_alike(a, b) {
    same_members_sorted(first, second, (x, y) => x.key() < y.key())
  }
}

pub fn Analysis.are_one_incident(self, earlier: Size, later: Size) -> Bool {
  claim if earlier <= later { result == incidents.are_linked(@home, @log, earlier, later) }

  // Two lights never share an incident, nor does a change that nothing explains, and in a home with
  // no fade, no change does.
  claim if result and earlier < later {
    @log.changes[earlier].device == @log.changes[later].device
      and not @lacks_a_cause(earlier)
      and not @lacks_a_cause(later)
      and not incidents.has_no_fade(@home)
  }

  prove if earlier < later and incidents.are_linked(@home, @log, earlier, later) {
    not @lacks_a_cause(earlier)
  } by {
    incidents.first_has_a_cause(@home, @log, earlier, later)
  }

  @incident_of[earlier] == @incident_of[later]
}

pub fn Analysis.is_input(self, index: Size) -> Bool {
  @home.devices[@log.changes[index].device].kind.is_input
}

// The change is one that rules can make, and none of them fits it, nor does a dropout.
pub spec fn Analysis.lacks_a_cause(self, index: Size) -> Bool {
  change = @log.changes.get(index) else return false
  device = @home.devices.get(Int(change.device)) else return false
  device.kind is :light | :mode
    and (every dropout: Dropout { not dropouts.fits(@home, @log, index, dropout) })
    and every cause: Cause { not causes.fits(@home, @log, index, cause) }
}

pub fn Analysis.is_unexplained(self, index: Size) -> Bool {
  claim result == @lacks_a_cause(index)

  @chains[@chain_of[index]].cause_count() == 0 and not @is_input(index)
}
