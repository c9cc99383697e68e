test "a period whose first and last slots could wrap into one window is left to the general code" {
  expect Window.of(1 << 31, [5, 1]) is not none
  expect Window.of(0xffff_ffff, [5, 1]) is none
}
