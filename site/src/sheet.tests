fn cut(text: Str, mark: DecimalMark = :point) -> List<Text> {
  rows_of(text, mark).map(row => row.join("|"))
}

test "a table is read however its columns are separated" {
  text = each(
    "Year\tTown size\r\n1800\t1,200\r\n\r\n1810\t2,400\r\n",
    "\u{feff}Year;Town size\r1800;1,200\r1810;2,400",
    "Year,Town size\n1800,\"1,200\"\n1810,\"2,400\"",
    "Year, Town size\n1800, 1,200\n1810, 2,400",
    "\nYear Town size\n1800   1,200\n1810 2,400\n\n",
  )
  expect cut(text) == ["Year|Town size", "1800|1,200", "1810|2,400"]
}

expect cut("Town size\n900\n\n1,200\nno data") == ["Town size", "900", "", "1,200", "no data"]
expect cut("\"900\"\n\n\"1,200\"") == ["900", "", "1,200"]
expect cut("Day,Count\n1,100\n2,200") == ["Day|Count", "1|100", "2|200"]
expect cut("1800,120\n1810,") == ["1800|120", "1810|"]
expect cut("Day 1 5\nDay 2 10") == ["Day 1|5", "Day 2|10"]
expect cut("1, 2, 4") == ["1", "2", "4"]
expect cut("1,2,,4") == ["1", "2", "", "4"]
expect cut("1,5\n2,25", mark: :comma) == ["1,5", "2,25"]
expect cut("1,\"5\n2,6\n3,7").size == 3
expect cut(" \n") == []

test "any text can be cut" (text: Text, mark: DecimalMark) {
  expect rows_of(text, mark).all(row => row.size > 0)
}
