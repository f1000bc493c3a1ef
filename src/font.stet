// What a rules file says about a font.

pub data Font { letter_names: Map<Char, Text> = Map() }
