// The mark that's being translated.
import ../../share/pooling { PooledChain }
import ../../share/scale { Mark }
import ../../share/translation

pub data Choice { chain: PooledChain, mark: Mark } where chain.totals.scale.has(mark)

// An address may name a chain or a mark that this span doesn't have. The first chain then stands
// in for it, or that chain's commonest mark.
pub fn Choice.among(chains: [PooledChain], chain_id: Str, mark: Int?) -> Choice? {
  chain = try (chains.first_where(it => it.id == chain_id) else chains.first())
  named = chain.totals.scale.marks().first_where(it => mark == Int(it))
  Choice { chain, mark: named else chain.totals.commonest() }
}

// The equivalent at any chain in the same span. At its own chain, a mark stands for itself.
pub fn Choice.mark_in(self, target: PooledChain) -> Mark {
  claim if target.id != @chain.id {
    target.totals.scale.has(result) and target.totals.split(result).at > 0
  }

  if target.id == @chain.id { return @mark }
  translation.translate(@chain.totals, @mark, target.totals)
}

// Every layout gets its equivalents from `mark_in`, so that has to keep the marks' order too.
pub proof fn keeps_order(lesser: Choice, higher: Choice, target: PooledChain) {
  require identical(lesser.chain, higher.chain) and lesser.mark <= higher.mark
  claim lesser.mark_in(target) <= higher.mark_in(target)

  translation.keeps_order(lesser.chain.totals, lesser.mark, higher.mark, target.totals)
}

pub fn Choice.others_among(self, chains: [PooledChain]) -> List<PooledChain> {
  chains.filter(it => it.id != @chain.id)
}

pub fn Choice.carried_to(self, target: PooledChain) -> Choice {
  Choice { chain: target, mark: @mark_in(target) }
}

pub fn Choice.label(self) -> Text { "{@mark} of {@chain.totals.scale.highest} at {@chain.name}" }
