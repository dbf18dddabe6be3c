// Answers several messages at once, for one reader.
import ./catalog { Book, Brand }
import ./compose { Message, Reader, Refusal, Slot, compose }
import ./render { Values }

// `values` serve every slot.
pub data Screen { values: Values, slots: List<Slot> }

pub type Entry = answered(Message) | refused(Refusal)

pub fn compose_screen(common: Book, brand: Brand, reader: Reader, screen: Screen) -> List<Entry> {
  // There's an entry for every message, in order, and it's what that message would get alone.
  claim result.size == screen.slots.size
  claim every index, slot in screen.slots {
    result[index] == entry_for(common, brand, reader, with_values(slot, screen.values))
  }

  screen.slots.map(slot => entry_for(common, brand, reader, with_values(slot, screen.values)))
}

pub fn entry_for(common: Book, brand: Brand, reader: Reader, slot: Slot) -> Entry {
  claim match result {
    :answered(message) => compose(common, brand, reader, slot) returns made and made == message
    :refused(refusal) => compose(common, brand, reader, slot) fails refusal
  }

  :answered(compose(common, brand, reader, slot) catch refusal { return :refused(refusal) })
}

// Returns the slot as it would be asked for alone.
fn with_values(slot: Slot, screen_values: Values) -> Slot {
  claim result.key == slot.key and result.max_length == slot.max_length

  // The slot's own value wins, and the screen's serves if it has none.
  claim every name: Text {
    result.values.get(name) == (slot.values.get(name) else screen_values.get(name))
  }

  var values = copy screen_values
  for name, value in slot.values { values[name] = value }
  Slot { key: slot.key, values, max_length: slot.max_length }
}
