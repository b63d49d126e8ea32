const small = Bed { sections: 1, length_cm: 200, width_cm: 100, depth_mm: 40 }

test "a full section has the load of its depth" {
  expect capacity(small) == 28_000 and load(small, 28_000) == 40 * load_per_mm
}

test "a gram on the largest section is still a load" {
  expect load(Bed { ..small, length_cm: 10_000, width_cm: 10_000 }, 1) == 1
}

test "a tarp counts for more than a roof" {
  expect small.shelter() == :open_sky and Bed { ..small, has_roof: true }.shelter() == :clear_roof
  expect Bed { ..small, has_roof: each(false, true), is_covered: true }.shelter() == :tarp
}

test "each size is accepted up to the ends of its range, and no further" {
  n = each(0, 1, 1000, 1001, 10_000, 10_001)
  expect Bed { ..small, sections: n }.is_sound() == (1 <= n <= 1000)
  expect Bed { ..small, length_cm: n }.is_sound() == (1 <= n <= 10_000)
  expect Bed { ..small, width_cm: n }.is_sound() == (1 <= n <= 10_000)
  expect Bed { ..small, depth_mm: n }.is_sound() == (1 <= n <= 1000)
}
