// Links to a week, which carry its number and nothing else.
import url
import ./week { WeekNumber }

// A link to the page that's at `address`, without whatever query or fragment that has.
pub fn link_to(address: Str, number: WeekNumber) -> Text {
  claim read_link(result) == :week(number)

  // The week's number is the whole query, and there's no fragment.
  claim not result.has('#') and result.cut('?').1 == "week={number}"
  claim result.cut('?').0 == address.cut('#').0.cut('?').0

  proof query_reads_back(number)
  "{address.cut('#').0.cut('?').0}?week={number}"
}

// A link's query has one parameter, whose digits decode to themselves and give the number back.
proof fn query_reads_back(number: WeekNumber) {
  claim url.params_of("week={number}") == [url.SpecParam { name: "week", value: decimal(number) }]
  claim decimal(number).parse_digits(10) == some(number)

  digits = decimal(number)
  cut_join("week", '=', digits)
  unescaped_text_decodes_to_itself("week")
  unescaped_text_decodes_to_itself(digits)
}

proof fn unescaped_text_decodes_to_itself(text: [u8]) {
  require not text.has('%') and not text.has('+')
  claim url.form_decode(text) == text

  if text.size > 0 { unescaped_text_decodes_to_itself(text[1..]) }
}

// All that an address can ask of the game.
pub type Link = absent | broken | week(WeekNumber)

pub fn read_link(address: Str) -> Link {
  query = address.cut('#').0.cut('?').1 else return :absent
  digits = url.find_param(query, "week") else return :absent
  number = digits.parse_digits(10) else return :broken
  :week(WeekNumber.of(number) else return :broken)
}
