// Keeps the replies that each missed line was typed for, and says whether another is like them.
import ./ignore { Rules }
import ./pattern { Pattern, Sample }

// What several consoles printed, with one copy of the text for all that a pattern describes.
type Chorus {
  names_by_text: Map<Pattern, List<Text>> = Map(),
  // The samples that it was made of.
  source: ProofOnly<List<Sample>> = proof_only([]),
}
  // It makes nothing up.
  claim every said, names in @names_by_text {
    names.size > 0 and every name in names { was_said(said, name, @source) }
  }

// Whether the console with this name printed just that, in one of the samples.
spec fn was_said(said: Pattern, name: Str, samples: [Sample]) -> Bool {
  any sample in samples { sample.name == name and said.reads_as(name, sample.text) }
}

// Shares a copy between samples that differ only in their own names. That's quick, since it tries
// no sample against the others' patterns.
fn Chorus.of(samples: [Sample]) -> Chorus {
  claim result.source == samples

  var chorus = Chorus { source: proof_only(samples) }
  for sample in samples { chorus.add(pattern.generalize(sample), sample.name) }
  chorus
}

// Shares a copy between samples that a report would group, which is what `has_like` goes by.
fn Chorus.grouped(samples: [Sample]) -> Chorus {
  claim result.source == samples

  var chorus = Chorus { source: proof_only(samples) }
  for index, said in pattern.describe(samples) { chorus.add(said, samples[index].name) }
  chorus
}

fn Chorus.add(edit self, take said: Pattern, name: Text) {
  proved require was_said(said, name, @source)
  claim @source == old @source

  @names_by_text.get_or_insert(said, []).push(name)
}

fn Chorus.samples(self) -> List<Sample> {
  claim every sample in result { @source.has(sample) }

  var samples = List<Sample>()
  for said, names in @names_by_text {
    for name in names { samples.push(Sample { name, text: said.fill(name) }) }
  }

  samples
}

// Whether the sample would share a group with any of these.
fn Chorus.has_like(self, sample: Sample) -> Bool {
  claim if result {
    any other in @source { pattern.are_alike(sample, other) }
  }

  if @names_by_text.any((said, _) => said.matches(sample)) { return true }

  // It may still be alike, if a name that was taken for a hole is one that they all print.
  others = @samples()
  patterns = pattern.describe(others + [sample])
  patterns[..others.size].has(patterns[others.size])
}

// Whether `own` would share a group with any of the others, under these rules.
pub fn is_like_any(own: Sample, others: [Sample], rules: Rules) -> Bool {
  claim if result {
    any other in others { rules.are_alike(own, other) }
  }

  Chorus.grouped(rules.mask_all(others)).has_like(rules.mask_sample(own))
}

pub type TypedFor {
  // By a line's number, the last replies of the consoles that got it when it was typed.
  printed: Map<Size, Chorus> = Map(),
  // A cache of some of those, masked and grouped, since that takes long.
  masked: Map<Size, Chorus> = Map(),
  masked_under: Rules = Rules {},
}
  // The cache is never out of date.
  claim every number, chorus in @masked {
    identical(chorus, masked_chorus(@printed, number, @masked_under))
  }

  // Nor does it have a reply that wasn't kept.
  claim every number, chorus in @masked {
    are_masked_from(chorus.source, source_of(@printed, number), @masked_under)
  }

spec fn source_of(printed: Map<Size, Chorus>, number: Size) -> [Sample] {
  if printed.get(number) is some(chorus) { chorus.source } else { [] }
}

spec fn are_masked_from(masked: [Sample], printed: [Sample], rules: Rules) -> Bool {
  every each in masked {
    any sample in printed { each == rules.mask_sample(sample) }
  }
}

fn masked_chorus(printed: Map<Size, Chorus>, number: Size, rules: Rules) -> Chorus {
  claim are_masked_from(result.source, source_of(printed, number), rules)

  chorus = printed.get(number) else return Chorus {}
  Chorus.grouped(rules.mask_all(chorus.samples()))
}

// What `has_like` answers, without the cache.
pub spec fn TypedFor.would_match(self, number: Size, own: Sample, rules: Rules) -> Bool {
  masked_chorus(@printed, number, rules).has_like(rules.mask_sample(own))
}

// The very replies that `keep` was given for the line with this number.
pub spec fn TypedFor.replies(self, number: Size) -> [Sample] { source_of(@printed, number) }

pub fn TypedFor.new() -> TypedFor {
  claim every number: Size { result.replies(number).is_empty() }

  TypedFor {}
}

pub fn TypedFor.keep(edit self, number: Size, replies: [Sample]) {
  claim every each: Size {
    @replies(each) == if each == number { replies } else { (old self).replies(each) }
  }

  @masked.clear()
  @printed[number] = Chorus.of(replies)
}

// Whether `own` would share a group with a reply that the line with this number was typed for. The
// cache only holds on to the lines that are `awaited`.
pub fn TypedFor.has_like(
  edit self,
  number: Size,
  own: Sample,
  rules: Rules,
  awaited: [Size],
) -> Bool {
  claim every each: Size { @replies(each) == (old self).replies(each) }
  claim result == (old self).would_match(number, own, rules)
  claim if result {
    any other in @replies(number) { rules.are_alike(own, other) }
  }

  if rules != @masked_under {
    @masked.clear()
    @masked_under = rules
  }

  if not @masked.has(number) {
    @masked.retain((each, _) => awaited.has(each))
    @masked[number] = masked_chorus(@printed, number, rules)
  }

  @masked[number].has_like(rules.mask_sample(own))
}
