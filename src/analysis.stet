// A home and its log, with the chain of causes behind each change.
import ./causes
import ./home { DeviceId, Home }
import ./timeline { Timeline }

pub type ChainId = index of Analysis.chains

// The shape of an explanation, without its times. It has no links if the device is an input, or if
// no rule fits. Each shape is stored once, so two changes have the same chain all the way back just
// when they have the same ChainId.
pub data Chain { device: DeviceId, links: List<Link> }

// One of the device's effects, and the chain of the change that triggered it, if one did.
pub data Link { effect: Size, source: ChainId? }

pub type Analysis {
  pub readonly home: Home,
  pub readonly log: Timeline,
  pub readonly chains: List<Chain> = [],
  // The chain of each change in the log.
  pub readonly chain_of: List<ChainId> = [],
}

// A cause's source always comes earlier in the log, so one pass is enough, even if rules trigger
// each other in a circle.
pub fn Analysis.new(take known: Home, take log: Timeline) -> Analysis {
  var analysis = Analysis { home: known, log }, ids = Map<Chain, ChainId>()
  for index in 0..analysis.log.changes.size {
    chain = analysis.next_chain(index)
    id = ids.get_or_insert_by(chain, () => {
      analysis.chains.push(chain)
      ChainId.at(analysis.chains, analysis.chains.size - 1)
    })

    analysis.chain_of.push(id)
  }

  analysis
}

// A sensor that flickers can trigger a rule twice in the same way, which is still one link.
fn Analysis.next_chain(self, index: Size) -> Chain {
  var links = causes.causes_of(@home, @log, index).map(cause => Link {
    effect: cause.effect,
    source: cause.triggering.source.map(source => @chain_of[source]),
  })

  links.sort_by(link => (link.effect, link.source.map(id => Int(id)) else -1))
  links.dedup()
  Chain { device: @log.changes[index].device, links }
}

pub fn Analysis.is_input(self, index: Size) -> Bool {
  @home.devices[@log.changes[index].device].kind.is_input
}

pub fn Analysis.is_unexplained(self, index: Size) -> Bool {
  @chains[@chain_of[index]].links.is_empty() and not @is_input(index)
}
