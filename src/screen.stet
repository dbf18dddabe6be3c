// Answers several messages at once, for one reader.
import ./catalog { Book, Brand, Source }
import ./choose { Reader, can_serve }
import ./compose { Message, Slot, compose }
import ./language { Tag }
import ./refusal { Refusal }
import ./render { Values }
import ./route { Preferences }

// `values` serve every slot.
pub data Screen { values: Values, slots: List<Slot>, is_one_language: Bool }

pub type Entry = answered(Message) | refused(Refusal)

// `language` is the screen's stop, if it was asked for in one language.
pub data Entries { language: Tag?, list: List<Entry> }

pub fn compose_screen(
  common: Book,
  brand: Brand,
  preferences: Preferences,
  screen: Screen,
) -> Entries {
  // There's an entry for every message, in order. Unless the screen is in one language, it's what
  // that message would get alone.
  claim result.list.size == screen.slots.size
  claim if not screen.is_one_language {
    every index, slot in screen.slots {
      result.list[index] == entry_for(
        common,
        brand,
        Reader(brand.offer, preferences),
        with_values(slot, screen.values),
      )
    }
  }

  // A screen in one language names the best stop on the route, and every entry is made there.
  claim (result.language is not none) == screen.is_one_language
  claim if result.language is some(language) {
    route = brand.offer.route(preferences)
    stop = best_stop(common, brand, route, distinct_keys(screen.slots))
    at_stop = Reader { language: preferences[0], route, screen_stop: stop }
    language == route[stop] and every index, slot in screen.slots {
      result.list[index] == entry_for(common, brand, at_stop, with_values(slot, screen.values))
    }
  }

  // So it never mixes languages. Each text is in the one that the reply names, or in a parent.
  claim if result.language is some(language) {
    every entry in result.list {
      if entry is :answered(message) { language.lineage().has(message.language) }
    }
  }

  reader = Reader(brand.offer, preferences)
  screen_stop: Size? = if screen.is_one_language {
    best_stop(common, brand, reader.route, distinct_keys(screen.slots))
  } else {
    none
  }

  on_screen = Reader { ..reader, screen_stop }
  Entries {
    language: screen_stop.map(stop => reader.route[stop]),
    list: screen.slots.map(
      slot => entry_for(common, brand, on_screen, with_values(slot, screen.values))
    ),
  }
}

// Whichever of a screen's messages ask for capitals, it's made in the same language. An entry is
// the same unless its own message changes.
pub proof fn capitals_leave_the_rest_alone(
  common: Book,
  brand: Brand,
  preferences: Preferences,
  a: Screen,
  b: Screen,
) {
  require identical(a.values, b.values) and a.is_one_language == b.is_one_language
  require a.slots.map(slot => slot.key) == b.slots.map(slot => slot.key)

  claim if compose_screen(common, brand, preferences, a) returns first
      and compose_screen(common, brand, preferences, b) returns second {
    first.language == second.language and every index, slot in a.slots {
      if identical(slot, b.slots[index]) { first.list[index] == second.list[index] }
    }
  }
}

fn distinct_keys(slots: [Slot]) -> List<Text> {
  claim result.all_distinct(key => key)
  claim every key: Text {
    result.has(key) == any slot in slots { slot.key == key }
  }

  Set.of(slots.map(slot => slot.key)).keys()
}

// Returns the place of the stop that has the most keys, and the earliest on a tie.
fn best_stop(common: Book, brand: Brand, route: [Tag], keys: [Text]) -> Size {
  claim result < route.size
  claim every index, offered in route {
    count = keys.count(key => can_serve(brand.sources(common, offered), key))
    most = keys.count(key => can_serve(brand.sources(common, route[result]), key))
    if index < result { count < most } else { count <= most }
  }

  route.find_max_by(offered => count_served(brand.sources(common, offered), keys))
    else panic("a route has the brand's default")
}

fn count_served(sources: [Source], keys: [Text]) -> Int {
  keys.count(key => can_serve(sources, key))
}

pub fn entry_for(common: Book, brand: Brand, reader: Reader, slot: Slot) -> Entry {
  claim match result {
    :answered(message) => compose(common, brand, reader, slot) returns made and made == message
    :refused(refusal) => compose(common, brand, reader, slot) fails refusal
  }

  :answered(compose(common, brand, reader, slot) catch refusal { return :refused(refusal) })
}

// Returns the slot as it would be asked for alone.
fn with_values(slot: Slot, screen_values: Values) -> Slot {
  claim result.key == slot.key and result.max_length == slot.max_length
  claim result.is_capitals == slot.is_capitals

  // The slot's own value wins, and the screen's serves if it has none.
  claim every name: Text {
    result.values.get(name) == (slot.values.get(name) else screen_values.get(name))
  }

  var values = copy screen_values
  for name, value in slot.values { values[name] = value }
  Slot { key: slot.key, values, max_length: slot.max_length, is_capitals: slot.is_capitals }
}
