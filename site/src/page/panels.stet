// Remembers presses on the card, the hint, the buttons and the dialog. A panel may close at the
// first click of a double click, and the second mustn't then reach the sand.
import shading { Vec2 }
import ./viewport { pixel_of }

// A press this soon after one on a panel, and this near it, is the rest of a double click.
const repeat_ms = 500.0
const repeat_pixels = 20

// Where in the window a pointer went down or came up, and when.
data Contact { pixel: Vec2, time: F64 }

var contacts = List<Contact>()

pub fn note_contact(event: PointerEvent) {
  @contacts.retain(contact => event.time_stamp - contact.time <= repeat_ms)
  @contacts.push(Contact { pixel: pixel_of(event), time: event.time_stamp })
}

pub fn is_repeat(event: PointerEvent) -> Bool {
  @contacts.any(
    contact => event.time_stamp - contact.time <= repeat_ms
      and (contact.pixel - pixel_of(event)).length() <= repeat_pixels
  )
}
