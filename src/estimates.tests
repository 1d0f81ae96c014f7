fn bearing(value: Int, margin: Int = 8) -> Estimate { Estimate { scale: :compass, value, margin } }

test "estimates are near within the wider margin, even across north" {
  expect bearing(357).is_near(bearing(5)) and not bearing(357).is_near(bearing(6))
  expect bearing(250).is_near(bearing(270, 23)) and bearing(270, 23).is_near(bearing(250))
}

test "estimates that need the table to compare don't contradict each other" {
  expect bearing(90).contradicts(bearing(270))
  expect not bearing(90).contradicts(Estimate { scale: :right_of_sunset, value: 0, margin: 3 })
}

test "the most precise estimate of a clear answer is the one that's used" {
  estimates: List<Estimate> = [bearing(270, 23), bearing(262)]
  expect Reading { clarity: :clear, estimates }.best() == bearing(262)
  expect Reading { clarity: :vague, estimates }.best() is none
}
