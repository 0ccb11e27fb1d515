// Figures as spreadsheets write them, where 1,250 is a thousand times more in some countries.

pub table DecimalMark | sign: u8 | thousands: u8 {
  point               | '.'      | ','
  comma               | ','      | '.'
}

// The mark that more of these cells show to be the decimal one, or none if they don't say.
pub fn find_decimal_mark(cells: [Text]) -> DecimalMark? {
  points = cells.count(cell => has_decimals(cell.trim(), '.'))
  commas = cells.count(cell => has_decimals(cell.trim(), ','))
  if points > commas { :point } else if commas > points { :comma } else { none }
}

// Any point or comma that can't be marking thousands is a decimal mark.
pub fn read_number(cell: Str, mark: DecimalMark?) -> F64? {
  if mark is some(known)
      and cell.has(known.thousands)
      and is_in_thousands(cell.cut(known.sign).0, known.thousands) {
    return to_float(cell.split(known.thousands).list().join(""))
  }

  to_float(cell)
}

// Whichever mark it has for decimals.
pub fn is_number(cell: Str) -> Bool {
  DecimalMark.all.any(mark => read_number(cell, mark) is not none)
}

fn to_float(cell: Str) -> F64? {
  if cell.has(',') { cell.replace(",", ".").to_float() } else { cell.to_float() }
}

fn has_decimals(cell: Str, sign: u8) -> Bool {
  cell.has(sign) and to_float(cell) is not none and not is_in_thousands(cell, sign)
}

fn is_in_thousands(whole: Str, sign: u8) -> Bool {
  groups = (whole.strip_prefix("-") else whole).split(sign).list()
  groups.size > 1
    and 1 <= groups[0].size <= 3
    and not groups[0].starts_with("0")
    and groups[1..].all(group => group.size == 3)
}
