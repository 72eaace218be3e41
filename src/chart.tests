import ./helpers { design }

test "the line runs from the bottom left to the top right, through each ring's level" {
  line = "0,190 58,152 116,38 174,76 232,114 290,0"
  expect draw(design([1, 4, 3, 2])).text().contains(`points="` + line + `"`)
}
