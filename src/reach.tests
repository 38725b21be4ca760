test "passes reach as far as the window does, each time" {
  expect Reach.of(4096, 3) == Reach { behind: 6144, ahead: 6141 }
  expect Reach.of(65, 2) == Reach { behind: 64, ahead: 64 }
  expect Reach.of(1, 32) == Reach { behind: 0, ahead: 0 }
}
