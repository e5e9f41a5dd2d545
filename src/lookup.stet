// The catalog's pages, which the player can read at any question.
import ./things { Thing }

// Returns the page that a reply asks for, or none if it doesn't ask for one.
pub fn page(reply: Str) -> Text? {
  if reply == "things" { return Thing.all.map(thing => thing.name).join(", ") }
  none
}
