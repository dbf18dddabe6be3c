// All the wording that the server knows. It never changes once it's loaded.
import ./blank { looks_blank }
import ./language { Tag }
import ./numbers { NumberStyle }
import ./route { Offer }
import ./template { Template, TermForm }

// A brand's word for something, in each of its grammatical forms. The catalog names those freely.
pub type Term = Map<Text, FormText>

// A blank form would leave a hole in a sentence, or make it agree with the wrong gender.
pub type FormText = Text where not looks_blank(it)

// A message's text, and the forms of terms that it can't be used without.
pub data Version { template: Template, needs: List<TermForm> }

// A message in full, and then its approved shorter versions, in order of preference.
pub data Wording { versions: List<Version> } where versions.size > 0

// One owner's wording in one language.
pub data Section { numbers: NumberStyle?, terms: Map<Text, Term>, messages: Map<Text, Wording> }

// One owner's wording, by language. The owner is the agency or a brand.
pub type Book = Map<Tag, Section>

pub data Brand { offer: Offer, book: Book }

// Brands are private, and are only given out one at a time, by name.
pub type Catalog { pub readonly common: Book, brands: Map<Text, Brand> }

pub fn Catalog.new(take common: Book) -> Catalog { Catalog { common, brands: Map() } }

pub fn Catalog.brand(self, name: Str) -> read Brand? {
  // It's the brand that's filed under that very name. The claim that no reply depends on another
  // brand rests on this.
  claim identical(result, @brands.get(name))

  @brands.get(name)
}

pub fn Catalog.brand_names(self) -> List<Text> { @brands.keys() }

pub fn Catalog.add_brand(edit self, name: Str, take brand: Brand) {
  // A brand's wording is filed under its own name, and goes nowhere else.
  claim identical(@brands.get(name), some(old brand))
  claim every other: Text {
    other == name or identical(@brands.get(other), (old @brands).get(other))
  }

  claim identical(@common, old @common)

  @brands[name] = brand
}

// `distance` is 0 for a stop's own tag, 1 for its parent, and so on.
pub data Source { section: read Section, language: Tag, distance: Size, is_shared: Bool }

// The sections that can serve one of a brand's languages, in the order that wording and terms are
// tried. The brand's own come first, so its wording for en is preferred to the shared wording for
// en-GB. Number marks go by `distance` instead, in `number_style`.
pub fn Brand.sources(self, common: Book, offered: Tag) -> List<Source> {
  from self, common

  claim every source in result {
    book = if source.is_shared { common } else { @book }
    identical(book.get(source.language), some(source.section))
  }

  // They're all of the brand's sections for the language and its parents, and then the shared ones.
  claim result.map(source => source.language)
    == covered(@book, offered.lineage()) + covered(common, offered.lineage())
  claim every index, source in result {
    source.is_shared == (index >= covered(@book, offered.lineage()).size)
  }

  // Each has its tag's distance from the language, and none at any distance is left out.
  claim every source in result { offered.lineage().get(source.distance) == source.language }
  claim every distance, language in offered.lineage() {
    is_own = any source in result { source.distance == distance and not source.is_shared }
    is_shared = any source in result { source.distance == distance and source.is_shared }
    is_own == @book.has(language) and is_shared == common.has(language)
  }

  lineage = offered.lineage()
  sources_in(@book, lineage, is_shared: false) + sources_in(common, lineage, is_shared: true)
}

spec fn covered(book: Book, languages: [Tag]) -> [Tag] {
  languages.filter(language => book.has(language))
}

fn sources_in(book: Book, lineage: [Tag], is_shared: Bool) -> List<Source> {
  from book

  claim result.map(source => source.language) == covered(book, lineage)
  claim every distance, language in lineage {
    if book.has(language) {
      any source in result { source.distance == distance }
    }
  }

  var found = List<Source>()
  for distance, language in lineage {
    if book.get(language) is some(section) {
      found.push(Source { section, language, distance, is_shared })
    }
  }

  found
}

// Unlike wording and terms, marks go by the tag before the owner, since a parent's decimal mark may
// be a region's mark for thousands.
pub fn number_style(sources: [Source]) -> read NumberStyle? {
  // The marks are those of the nearest source that has any, and of the first on a tie.
  claim (result is none) == every source in sources { source.section.numbers is none }
  claim if result is not none {
    any best, chosen in sources {
      result == chosen.section.numbers and every at, other in sources {
        if other.section.numbers is not none {
          if at < best {
            chosen.distance < other.distance
          } else {
            chosen.distance <= other.distance
          }
        }
      }
    }
  }

  // Pairs compare by their first item, and false is less than true. So a source that has marks
  // beats any that lacks them, and then the nearer wins. `min_by` keeps the first of a tie, the
  // brand's.
  nearest = try sources.min_by(source => {
    lacks_marks = source.section.numbers is none
    (lacks_marks, source.distance)
  })

  nearest.section.numbers
}

// A stop's marks are those of the nearest tag that has any, and at that tag the brand's come first.
// So a parent's never beat those filed under a nearer tag, whoever filed them.
pub proof fn marks_are_the_nearest(common: Book, brand: Brand, offered: Tag) {
  claim if brand.sources(common, offered) returns sources {
    tags = offered.lineage()
    match tags.find_where(tag => marks_under(common, brand, tag) is not none) {
      some(nearest) => number_style(sources) == marks_under(common, brand, tags[nearest])
      none => number_style(sources) is none
    }
  }
}

spec fn marks_under(common: Book, brand: Brand, tag: Tag) -> NumberStyle? {
  brand.book.get(tag)?.numbers else common.get(tag)?.numbers
}

pub data TermText { text: Str, is_shared: Bool }

// All of a term's forms come from the best source that has the term. Filling a gap from the next
// source would mix two words, such as the brand's noun and the shared one's gender.
pub fn find_term(sources: [Source], wanted: TermForm) -> TermText? {
  from sources

  // It's the very form that was asked for, from the first source that has the term.
  claim if result is some(found) {
    any index in 0..sources.size {
      sources[index].section.terms.get(wanted.term) is some(term)
        and term.get(wanted.form) == found.text
        and found.is_shared == sources[index].is_shared
        and every earlier in sources[..index] { not earlier.section.terms.has(wanted.term) }
    }
  }

  // It's only missing if that source lacks the form, or if none has the term.
  claim if sources.find_where(source => source.section.terms.has(wanted.term)) is some(first) {
    (result is not none) == sources[first].section.terms[wanted.term].has(wanted.form)
  }

  source = try sources.first_where(each => each.section.terms.has(wanted.term))
  TermText {
    text: try source.section.terms[wanted.term].get(wanted.form),
    is_shared: source.is_shared,
  }
}

// This ignores the values, so that a message's language doesn't change with its count.
pub fn Version.is_usable(self, sources: [Source]) -> Bool {
  claim result == every wanted in @needs { find_term(sources, wanted) is not none }

  @needs.all(wanted => find_term(sources, wanted) is not none)
}

// What `is_usable` means, for the claims.
pub spec fn has_terms(version: Version, sources: [Source]) -> Bool {
  every wanted in version.needs { find_term(sources, wanted) is not none }
}
