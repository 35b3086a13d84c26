// The mark that's being translated.
import ../../share/scale { Mark }
import ../../share/translation
import ../../src/comparison { RatedChain }

pub data Choice { chain: RatedChain, mark: Mark } where chain.tally.scale.has(mark)

// An address may name a chain or a mark that this quarter doesn't have. The first chain then stands
// in for it, or that chain's commonest mark.
pub fn Choice.among(chains: [RatedChain], chain_id: Str, mark: Int?) -> Choice? {
  chain = try (chains.first_where(it => it.id == chain_id) else chains.first())
  marks = chain.tally.scale.marks()
  named = marks.first_where(it => mark == Int(it))
  Choice { chain, mark: try (named else marks.max_by(it => chain.tally.totals().split(it).at)) }
}

// The equivalent at any chain in the same quarter. At its own chain, a mark stands for itself.
pub fn Choice.mark_in(self, target: RatedChain) -> Mark {
  claim if target.id != @chain.id {
    target.tally.scale.has(result) and target.tally.totals().split(result).at > 0
  }

  if target.id == @chain.id { return @mark }
  translation.translate(@chain.tally.totals(), @mark, target.tally.totals())
}

// Every layout gets its equivalents from `mark_in`, so that has to keep the marks' order too.
pub proof fn keeps_order(lesser: Choice, higher: Choice, target: RatedChain) {
  require identical(lesser.chain, higher.chain) and lesser.mark <= higher.mark
  claim lesser.mark_in(target) <= higher.mark_in(target)

  translation.keeps_order(
    lesser.chain.tally.totals(),
    lesser.mark,
    higher.mark,
    target.tally.totals(),
  )
}

pub fn Choice.carried_to(self, target: RatedChain) -> Choice {
  Choice { chain: target, mark: @mark_in(target) }
}

pub fn Choice.label(self) -> Text { "{@mark} of {@chain.tally.scale.highest} at {@chain.name}" }
