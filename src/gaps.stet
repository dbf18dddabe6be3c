// Finds wording that a brand can't use for lack of a term, before a reader meets the fallback.
import ./catalog { Catalog, Source, find_term }

// Returns a line for each gap.
pub fn find(catalog: Catalog) -> List<Text> {
  var lines = List<Text>()
  for name in catalog.brand_names() {
    brand = catalog.brand(name) else panic("a listed brand exists")
    for offered in brand.offer.languages {
      for gap in gaps_in(brand.sources(catalog.common, offered)) {
        lines.push("{name} {offered.text}: {gap}")
      }
    }
  }

  lines
}

// Only looks at each key's best wording, since a brand needs no terms for what it has replaced.
fn gaps_in(sources: [Source]) -> List<Text> {
  var gaps = Set<Text>(), seen = Set<Text>()
  for source in sources {
    for key, wording in source.section.messages {
      if not seen.add(key) { continue }
      for wanted in wording.versions.flat_map(version => version.needs) {
        if find_term(sources, wanted) is none {
          gaps.add("{key} needs @{wanted.term}.{wanted.form}")
        }
      }
    }
  }

  gaps.keys()
}
