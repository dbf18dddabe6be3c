// All the wording that the server knows. It never changes once it's loaded.
import ./language { Offer, Tag }
import ./template { Template }

// Wording from one source, which is the agency or one brand. It's by language, and then by key.
pub type Book = Map<Tag, Map<Text, Template>>

pub data Brand { offer: Offer, book: Book }

// Brands are private, and are only given out one at a time, by name.
pub type Catalog { pub readonly common: Book, brands: Map<Text, Brand> }

pub fn Catalog.new(take common: Book) -> Catalog { Catalog { common, brands: Map() } }

pub fn Catalog.brand(self, name: Str) -> read Brand? { @brands.get(name) }

pub fn Catalog.add_brand(edit self, name: Str, take brand: Brand) { @brands[name] = brand }
