import ./picture

test "the marks are pink, unless an ink is" {
  var design = Design.new(picture.blank())
  expect color_for(design) == pink

  design.shelf[4].color = each(pink, rgb(0xf040c0))
  expect color_for(design) == rgb(0x00ffff)
}

test "there's a color left when every ink has taken one" {
  var design = Design.new(picture.blank())
  for ink in 0..9 { design.shelf[ink].color = choices[ink] }
  expect color_for(design) == choices[9]
}

test "no mark looks like bare paper" {
  expect not choices.any(choice => look_alike(choice, color.paper_color))
}
