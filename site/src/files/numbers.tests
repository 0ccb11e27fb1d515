test "a point or a comma marks thousands only where the file's decimals have the other" {
  expect read_number("1,250", :point) == 1250.0
  expect read_number("1,250,000", :point) == 1_250_000.0
  expect read_number("-1.250,5", :comma) == -1250.5
  expect read_number("1,250", :comma) == 1.25 and read_number("1,250", none) == 1.25
}

test "a mark that can't be between thousands is a decimal one, or else there's no figure" {
  expect read_number("0.600", :comma) == 0.6 and read_number("12.5", :comma) == 12.5
  expect read_number(each("1,25.5", "n/a", ""), :point) is none
}

test "only a figure that can't be in thousands shows the decimal mark" {
  expect find_decimal_mark(["1.250", "1.300", "12,5"]) == :comma
  expect find_decimal_mark(["176.312", "0.000", "Fine, thanks"]) == :point
  expect find_decimal_mark(["176.312", "12", ""]) is none
}
