// Why a diagram or a network refuses an edit, in the words that the page uses.

pub table Refusal | reason: Str {
  missing         | "That's no longer in the diagram."
  taken           | "That's already in the diagram."
  one_center      | "A network has exactly one recording center."
  not_a_station   | "Only a station belongs to an area."
  always_passes   | "Only a station can be end only."
  already_linked  | "Those two are already linked."
  ruled_out       | "That link is ruled out."
  not_built       | "The trial link can't take a relay. Make it permanent first."
  struck_out      | "A link that's struck out can't take a relay. Restore it first."
  area_in_use     | "Move or remove this area's stations first."
}
