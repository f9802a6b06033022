// Links to a week, which carry its number and nothing else.
import ./week { WeekNumber }

// A link to the page that's at `address`, without whatever query or fragment that has.
pub fn link_to(address: Str, number: WeekNumber) -> Text {
  "{address.cut('#').0.cut('?').0}?week={number}"
}
