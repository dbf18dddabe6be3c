// All the wording that the server knows. It never changes once it's loaded.
import ./language { Offer, Tag }
import ./numbers { NumberStyle }
import ./template { Template }

// One owner's wording in one language.
pub data Section { numbers: NumberStyle?, messages: Map<Text, Template> }

// One owner's wording, by language. The owner is the agency or a brand.
pub type Book = Map<Tag, Section>

pub data Brand { offer: Offer, book: Book }

// Brands are private, and are only given out one at a time, by name.
pub type Catalog { pub readonly common: Book, brands: Map<Text, Brand> }

pub fn Catalog.new(take common: Book) -> Catalog { Catalog { common, brands: Map() } }

pub fn Catalog.brand(self, name: Str) -> read Brand? { @brands.get(name) }

pub fn Catalog.add_brand(edit self, name: Str, take brand: Brand) { @brands[name] = brand }

pub data Source { section: read Section, language: Tag, is_shared: Bool }

// The sections that can serve one of a brand's languages, best first. The brand's own come first,
// so its wording for en is preferred to the shared wording for en-GB.
pub fn Brand.sources(self, common: Book, offered: Tag) -> List<Source> {
  sources_in(@book, offered, is_shared: false) + sources_in(common, offered, is_shared: true)
}

fn sources_in(book: Book, offered: Tag, is_shared: Bool) -> List<Source> {
  from book

  var found = List<Source>()
  for language in offered.lineage() {
    if book.get(language) is some(section) { found.push(Source { section, language, is_shared }) }
  }

  found
}

pub fn number_style(sources: [Source]) -> read NumberStyle? {
  for source in sources {
    if source.section.numbers is some(style) { return style }
  }

  none
}
