// A reader's route is the list of a brand's languages that may serve them, best first. Each
// language on it is a stop.
import ./language { Tag }

// The languages that a reader reads, best first.
pub type Preferences = List<Tag> where it.size > 0

// The languages that a brand offers. The first is its default. `fallbacks` says what to try for a
// reader's language, which needn't be one of those.
pub data Offer { languages: List<Tag>, fallbacks: Map<Tag, List<Tag>> }
  where languages.size > 0 and fallbacks.all((_, targets) => targets.all(tag => languages.has(tag)))

// The brand's languages that may serve this reader, best first.
pub fn Offer.route(self, preferences: Preferences) -> List<Tag> {
  // It has only the brand's languages, begins with the reader's if that's one, and has the default.
  claim every stop in result { @languages.has(stop) }
  claim if @languages.has(preferences[0]) { result.first() == preferences[0] }
  claim result.has(@languages[0])

  // It's each tag's stops in turn and then the default, with each kept in its first place.
  claim result
    == with_stops([], preferences.flat_map(tag => @stops_for(tag, preferences)) + [@languages[0]])

  // The reader is only sent to a language unrelated to all of theirs by a fallback or the default.
  claim every stop in result {
    stop == @languages[0]
      or any tag in preferences { @is_named(stop, tag.lineage()) or stop.is_related(tag) }
  }

  prove preferences.flat_map(tag => @stops_for(tag, preferences))
    == @stops_for(preferences[0], preferences)
      + preferences[1..].flat_map(tag => @stops_for(tag, preferences))
  var route = List<Tag>()
  add_stops(edit route, preferences.flat_map(tag => @stops_for(tag, preferences)) + [@languages[0]])
  route
}

// The stops that `wanted`, which is one of the reader's `preferences`, leads to, best first.
fn Offer.stops_for(self, wanted: Tag, preferences: [Tag]) -> List<Tag> {
  claim every stop in result { @languages.has(stop) }
  claim if @languages.has(wanted) { result.first() == wanted }

  // The fallbacks of the tag and of each parent are all there. Nothing comes before them but that
  // tag, a nearer one, or the fallbacks of those. So a tag's fallbacks come before its parents.
  claim every index, tag in wanted.lineage() {
    every target in @fallbacks_for(tag) {
      result.has(target) and every earlier in stops_before(target, result) {
        @is_named(earlier, wanted.lineage()[..=index])
      }
    }
  }

  // Only a fallback leads to an unrelated language.
  claim every stop in result { @is_named(stop, wanted.lineage()) or stop.is_related(wanted) }

  // Each variety that the reader lists is there. Nothing comes before it but the tag, its parents,
  // their fallbacks, and varieties that are listed earlier.
  claim every index, tag in preferences {
    if @languages.has(tag) and tag.is_related(wanted) {
      result.has(tag) and every earlier in stops_before(tag, result) {
        @is_named(earlier, wanted.lineage()) or preferences[..index].has(earlier)
      }
    }
  }

  lineage = wanted.lineage()
  var route = List<Tag>()
  for index, tag in lineage {
    invariant every stop in route { @languages.has(stop) and @is_named(stop, lineage[..index]) }
    invariant if index > 0 and @languages.has(wanted) { route.first() == wanted }
    invariant every done in 0..index {
      every target in @fallbacks_for(lineage[done]) {
        route.has(target)
          and every earlier in stops_before(target, route) { @is_named(earlier, lineage[..=done]) }
      }
    }

    if @languages.has(tag) { route.push_unique(tag) }
    if @fallbacks.get(tag) is some(targets) { add_stops(edit route, targets) }
  }

  varieties = @languages.filter(tag => tag.is_related(wanted))
  spec named = route
  for index, tag in preferences {
    // The tag's parents and fallbacks stay in front. This also keeps the proof's search short.
    invariant route.size >= named.size and route[..named.size] == named
    invariant every stop in route {
      named.has(stop) or (varieties.has(stop) and preferences[..index].has(stop))
    }

    invariant every done in 0..index {
      if varieties.has(preferences[done]) {
        route.has(preferences[done]) and every earlier in stops_before(preferences[done], route) {
          @is_named(earlier, lineage) or preferences[..done].has(earlier)
        }
      }
    }

    if varieties.has(tag) { route.push_unique(tag) }
  }

  add_stops(edit route, varieties)
  route
}

fn add_stops(edit route: List<Tag>, tags: [Tag]) {
  claim route == with_stops(old route, tags)
  claim route.size >= (old route).size and route[..(old route).size] == old route
  claim if (old route).is_empty() { route.first() == tags.first() }
  claim every tag in tags { route.has(tag) }
  claim every stop in route { (old route).has(stop) or tags.has(stop) }

  for tag in tags { route.push_unique(tag) }
}

// `route` followed by those of `tags` that aren't on it yet, in order.
spec fn with_stops(route: [Tag], tags: [Tag]) -> [Tag] {
  last = tags.last() else return route
  before = with_stops(route, tags[..tags.size - 1])
  if before.has(last) { before } else { before + [last] }
}

spec fn stops_before(stop: Tag, route: [Tag]) -> [Tag] {
  route[..(route.find(stop) else route.size)]
}

spec fn Offer.fallbacks_for(self, tag: Tag) -> [Tag] {
  if @fallbacks.get(tag) is some(targets) { targets } else { [] }
}

// Whether `stop` is one of `tags`, or a fallback of one.
spec fn Offer.is_named(self, stop: Tag, tags: [Tag]) -> Bool {
  any tag in tags { stop == tag or @fallbacks_for(tag).has(stop) }
}

// Whether wording in `language` can serve any of the brand's readers.
pub fn Offer.draws_on(self, language: Tag) -> Bool {
  @languages.any(offered => offered.lineage().has(language))
}
