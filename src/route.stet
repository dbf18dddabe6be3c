// A reader's route is the list of a brand's languages that may serve them, best first. Each
// language on it is a stop.
import ./language { Tag }

// The languages that a reader reads, best first.
pub type Preferences = List<Tag> where it.size > 0

// The languages that a brand offers. The first is its default. `fallbacks` says what to try for a
// reader's language, which needn't be one of those.
pub data Offer { languages: List<Tag>, fallbacks: Map<Tag, List<Tag>> }
  where languages.size > 0 and fallbacks.all((_, targets) => targets.all(tag => languages.has(tag)))

// The brand's languages that may serve this reader, best first.
pub fn Offer.route(self, wanted: Preferences) -> List<Tag> {
  // It has only the brand's languages, begins with the reader's if that's one, and has the default.
  claim every stop in result { @languages.has(stop) }
  claim if @languages.has(wanted[0]) { result.first() == wanted[0] }
  claim result.has(@languages[0])

  // It's each tag's stops in turn and then the default, with each kept in its first place.
  claim result == with_stops([], wanted.flat_map(tag => @stops_for(tag, wanted)) + [@languages[0]])

  // The reader is only sent to a language unrelated to all of theirs by a fallback or the default.
  claim every stop in result {
    stop == @languages[0]
      or any tag in wanted { @is_named(stop, tag.lineage()) or stop.is_related(tag) }
  }

  prove wanted.flat_map(tag => @stops_for(tag, wanted))
    == @stops_for(wanted[0], wanted) + wanted[1..].flat_map(tag => @stops_for(tag, wanted))
  var route = List<Tag>()
  add_stops(edit route, wanted.flat_map(tag => @stops_for(tag, wanted)) + [@languages[0]])
  route
}

// The stops that one of the reader's tags leads to, best first. `listed` is all of their tags.
fn Offer.stops_for(self, wanted: Tag, listed: [Tag]) -> List<Tag> {
  claim every stop in result { @languages.has(stop) }
  claim if @languages.has(wanted) { result.first() == wanted }

  // The fallbacks of the tag and of each parent are all there. Nothing comes before them but that
  // tag, a nearer one, or the fallbacks of those. So a tag's fallbacks come before its parents.
  claim every index, tag in wanted.lineage() {
    every target in @fallbacks_for(tag) {
      @comes_early(target, result, wanted.lineage()[..=index], [])
    }
  }

  // Only a fallback leads to an unrelated language.
  claim every stop in result { @is_named(stop, wanted.lineage()) or stop.is_related(wanted) }

  // Each variety that the reader lists is there. Nothing comes before it but the tag, its parents,
  // their fallbacks, and varieties that are listed earlier.
  claim every index, tag in listed {
    if @languages.has(tag) and tag.is_related(wanted) {
      @comes_early(tag, result, wanted.lineage(), listed[..index])
    }
  }

  lineage = wanted.lineage()
  var route = List<Tag>()
  for index, tag in lineage {
    invariant every stop in route { @languages.has(stop) and @is_named(stop, lineage[..index]) }
    invariant if index > 0 and @languages.has(wanted) { route.first() == wanted }
    invariant every done in 0..index {
      every target in @fallbacks_for(lineage[done]) {
        @comes_early(target, route, lineage[..=done], [])
      }
    }

    if @languages.has(tag) { route.push_unique(tag) }
    if @fallbacks.get(tag) is some(targets) { add_stops(edit route, targets) }
  }

  varieties = @languages.filter(tag => tag.is_related(wanted))
  spec named = route
  for index, tag in listed {
    // The tag's parents and fallbacks stay in front. This also keeps the proof's search short.
    invariant route.size >= named.size and route[..named.size] == named
    invariant every stop in route {
      named.has(stop) or (varieties.has(stop) and listed[..index].has(stop))
    }

    invariant every done in 0..index {
      if varieties.has(listed[done]) { @comes_early(listed[done], route, lineage, listed[..done]) }
    }

    if varieties.has(tag) { route.push_unique(tag) }
  }

  add_stops(edit route, varieties)
  route
}

fn add_stops(edit route: List<Tag>, tags: [Tag]) {
  claim route == with_stops(old route, tags)
  claim route.size >= (old route).size and route[..(old route).size] == old route
  claim if (old route).is_empty() { route.first() == tags.first() }
  claim every tag in tags { route.has(tag) }
  claim every stop in route { (old route).has(stop) or tags.has(stop) }

  for tag in tags { route.push_unique(tag) }
}

// `route` followed by those of `tags` that aren't on it yet, in order.
spec fn with_stops(route: [Tag], tags: [Tag]) -> [Tag] {
  last = tags.last() else return route
  before = with_stops(route, tags[..tags.size - 1])
  if before.has(last) { before } else { before + [last] }
}

// Whether `target` is on the route, with nothing before it but `tags`, their fallbacks and
// `others`.
spec fn Offer.comes_early(self, target: Tag, route: [Tag], tags: [Tag], others: [Tag]) -> Bool {
  any at, stop in route {
    stop == target
      and every earlier in route[..at] { @is_named(earlier, tags) or others.has(earlier) }
  }
}

spec fn Offer.fallbacks_for(self, tag: Tag) -> [Tag] {
  if @fallbacks.get(tag) is some(targets) { targets } else { [] }
}

// Whether `stop` is one of `tags`, or a fallback of one.
spec fn Offer.is_named(self, stop: Tag, tags: [Tag]) -> Bool {
  any tag in tags { stop == tag or @fallbacks_for(tag).has(stop) }
}

// Whether wording in `language` can serve any of the brand's readers.
pub fn Offer.draws_on(self, language: Tag) -> Bool {
  @languages.any(offered => offered.lineage().has(language))
}
