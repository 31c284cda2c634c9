test "a plate that's a tenth thicker all over rings a tenth higher" {
  expect frequencies([300; 5]).map(hertz => hertz.to_fixed(1)) == ["90.0", "180.0", "340.0"]
  expect frequencies([330; 5]).map(hertz => hertz.to_fixed(1)) == ["99.0", "198.0", "374.0"]
}

test "the estimates settle on the final tones" (plate: [Thickness; 5]) {
  last = estimates(plate)[steps - 1]
  for tone, hertz in frequencies(plate) { expect (last[tone] / hertz - 1.0).abs() < 0.01 }
}

test "the example plan is for the toy" {
  example_for_toy = plan.parse(example_plan("/a \"b\"/c"))
  expect example_for_toy.simulator == ["/a \"b\"/c", "toy"]
  expect example_for_toy.tone_names == tone_names
  expect example_for_toy.recheck_time == 1s
  expect read_plate(example_for_toy.arguments([1, 2, 3, 4, 500])) == [1, 2, 3, 4, 500]
}
