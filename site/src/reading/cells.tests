test "a comma separates cells, unless it's in quotes or in a tab-separated cell" {
  expect cells_of("sky,1,024, 512,") == ["sky", "1", "024", "512", ""]
  expect cells_of(each("sky\t1,024\t512", `sky,"1,024",512`, `sky, "1,024" ,512`))
    == ["sky", "1,024", "512"]
  expect cells_of(`sky "1,024" 512`) == ["sky 1,024 512"]
}

test "a tab at the end of a line doesn't make it tab-separated, and nor does one in quotes" {
  expect cells_of(each("\ta,4,5", "a,4,5\t")) == ["a", "4", "5"]
  expect cells_of("\"a\tb\",4,5") == ["a\tb", "4", "5"]
  expect cells_of("\t\"a, b\",4,5") == ["a, b", "4", "5"]
  expect cells_of("\ta\t4\t") == ["", "a", "4", ""]
}

test "stray and doubled quotes are dropped, and move no cell" {
  expect cells_of(`5" disk,3" deep,4`) == ["5 disk", "3 deep", "4"]
  expect cells_of(`"a,4,5`) == ["a", "4", "5"]
  expect cells_of(`"the ""big"", red one","",4`) == ["the big, red one", "", "4"]
}

test "quotes keep words together, unless they're around the whole line" {
  expect quoted_words_of("\t\"walk 2\"  32 16\t") == ["walk 2", "32", "16"]
  expect quoted_words_of(`"walk 32 16"`) == ["walk", "32", "16"]
}
