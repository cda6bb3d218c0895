test "a refusal names the numbers first, and blames the figure only if it has a flaw" {
  expect too_small_to_print([:numbers]).message
    == "the numbers would be too small to read, so use shorter ones or a less crowded figure"
  expect too_small_to_print([:marks]).message
    == "the marks on the lines would be too small to read, so spread the figure out more evenly"
  expect too_small_to_print(Detail.all).message
    == "the numbers would be too small to read, and the circles would be too small to write in, so spread the figure out more evenly"
}
