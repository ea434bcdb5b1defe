test "the loudest chick is fed, even from the back" { expect choose([20, 30, 10, 90]) == 3 }

test "the front beats a call from the back that's up to half as loud again" {
  expect choose([40, 0, 0, 60]) == 0
  expect choose([40, 0, 0, 61]) == 3
}

test "each place is better than the one behind it" {
  expect choose([50, 55, 0, 0]) == 0
  expect choose([0, 50, 55, 0]) == 1
  expect choose([0, 0, 50, 54]) == 2
}

test "a grub still goes to someone when nobody asks" { expect choose([0, 0, 0, 0]) == 0 }

test "a call from behind the stone is worth 5, and a tie goes to the nearer chick" {
  expect choose([20, 0, 0, 60], is_stone_used: true) == 0
  expect choose([20, 0, 0, 61], is_stone_used: true) == 3
  expect choose([0, 0, 25, 55], is_stone_used: true) == 2
  expect choose([0, 0, 0, 1], is_stone_used: true) == 3
  expect choose([20, 0, 0, 31], is_stone_used: false) == 3
}
