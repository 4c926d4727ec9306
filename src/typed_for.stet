// Keeps the replies that each missed line was typed for, and says whether another is like them.
import ./ignore { Rules }
import ./pattern { Pattern, Sample }

// What several consoles printed, with one copy of the text for all that a pattern describes.
type Chorus { names_by_text: Map<Pattern, List<Text>> = Map() }
  claim every _, names in @names_by_text { names.size > 0 }

// Whether it makes nothing up: each of its consoles printed just that, in one of these samples.
spec fn Chorus.is_from(self, samples: [Sample]) -> Bool {
  every said, names in @names_by_text {
    every name in names {
      any sample in samples { sample.name == name and said.reads_as(name, sample.text) }
    }
  }
}

// Shares a copy between samples that differ only in their own names. That's quick, since it tries
// no sample against the others' patterns.
fn Chorus.of(samples: [Sample]) -> Chorus {
  var chorus = Chorus {}
  for sample in samples { chorus.add(pattern.generalize(sample), sample.name) }
  chorus
}

// Shares a copy between samples that a report would group, which is what `has_like` goes by.
fn Chorus.grouped(samples: [Sample]) -> Chorus {
  claim result.is_from(samples)

  var chorus = Chorus {}
  for index, said in pattern.describe(samples) {
    invariant chorus.is_from(samples)

    chorus.add(said, samples[index].name)
  }

  chorus
}

fn Chorus.add(edit self, said: Pattern, name: Text) {
  @names_by_text.get_or_insert(said, []).push(name)
}

fn Chorus.samples(self) -> List<Sample> {
  claim every sample in result {
    any said, names in @names_by_text {
      names.has(sample.name) and said.reads_as(sample.name, sample.text)
    }
  }

  var samples = List<Sample>()
  for said, names in @names_by_text {
    for name in names { samples.push(Sample { name, text: said.fill(name) }) }
  }

  samples
}

// Whether the sample would share a group with any of these.
fn Chorus.has_like(self, sample: Sample) -> Bool {
  claim if result {
    any other in @samples() { pattern.are_alike(sample, other) }
  }

  if @names_by_text.any((said, _) => said.matches(sample)) { return true }

  // It may still be alike, if a name that was taken for a hole is one that they all print.
  others = @samples()
  patterns = pattern.describe(others + [sample])
  patterns[..others.size].has(patterns[others.size])
}

// Whether `own` would share a group with any of the others, under these rules.
pub fn is_like_any(own: Sample, others: [Sample], rules: Rules) -> Bool {
  claim if result {
    any other in others { rules.are_alike(own, other) }
  }

  Chorus.grouped(rules.mask_all(others)).has_like(rules.mask_sample(own))
}

pub type TypedFor {
  // By a line's number, the last replies of the consoles that got it when it was typed.
  printed: Map<Size, Chorus> = Map(),
  // A cache of some of those, masked and grouped, since that takes long.
  masked: Map<Size, Chorus> = Map(),
  masked_under: Rules = Rules {},
}
  // The cache is never out of date.
  claim every number, chorus in @masked {
    identical(chorus, masked_chorus(@printed, number, @masked_under))
  }

fn masked_chorus(printed: Map<Size, Chorus>, number: Size, rules: Rules) -> Chorus {
  chorus = printed.get(number) else return Chorus {}
  Chorus.grouped(rules.mask_all(chorus.samples()))
}

// What `has_like` answers, without the cache.
pub spec fn TypedFor.would_match(self, number: Size, own: Sample, rules: Rules) -> Bool {
  masked_chorus(@printed, number, rules).has_like(rules.mask_sample(own))
}

// The replies that are kept for the line with this number.
pub spec fn TypedFor.replies(self, number: Size) -> [Sample] {
  if @printed.get(number) is some(chorus) { chorus.samples() } else { [] }
}

pub fn TypedFor.new() -> TypedFor { TypedFor {} }

pub fn TypedFor.keep(edit self, number: Size, replies: [Sample]) {
  @masked.clear()
  @printed[number] = Chorus.of(replies)
}

// Whether `own` would share a group with a reply that the line with this number was typed for. The
// cache only holds on to the lines that are `awaited`.
pub fn TypedFor.has_like(
  edit self,
  number: Size,
  own: Sample,
  rules: Rules,
  awaited: [Size],
) -> Bool {
  claim result == (old self).would_match(number, own, rules)
  claim if result {
    any other in @replies(number) { rules.are_alike(own, other) }
  }

  if rules != @masked_under {
    @masked.clear()
    @masked_under = rules
  }

  if not @masked.has(number) {
    @masked.retain((each, _) => awaited.has(each))
    @masked[number] = masked_chorus(@printed, number, rules)
  }

  @masked[number].has_like(rules.mask_sample(own))
}
