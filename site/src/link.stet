// Links to a week, which carry its number and nothing else.
import url
import ./week { WeekNumber }

// A link to the page that's at `address`, without whatever query or fragment that has.
pub fn link_to(address: Str, number: WeekNumber) -> Text {
  "{address.cut('#').0.cut('?').0}?week={number}"
}

// All that an address can ask of the game.
pub type Link = absent | broken | week(WeekNumber)

pub fn read_link(address: Str) -> Link {
  query = address.cut('#').0.cut('?').1 else return :absent
  digits = url.find_param(query, "week") else return :absent
  number = digits.parse_digits(10) else return :broken
  :week(WeekNumber.of(number) else return :broken)
}
