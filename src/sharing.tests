type Cores = Int where 1 <= it <= 40

// Each job holds this many bytes.
test "every job finishes, however little room there is" (sizes: List<u8>, spare: u8, cores: Cores) {
  with Room = FixedRoom { spare, core_count: cores } {
    results = map(sizes, (size, allowance) => {
      allowance.hold(size)
      size
    })

    expect results == sizes
  }
}

test "a job that gives up is run beside fewer others, and at last alone" {
  with Room = FixedRoom { spare: 70, core_count: 8 } {
    allowed = map([10, 11, 0, 35, 36, 1, 1, 1, 1], (size, allowance) => {
      allowance.hold(size)
      allowance.bytes
    })

    expect allowed == [10, 35, 10, 35, alone.bytes, 10, 10, 10, 10]
  }
}

test "what a job sets aside counts against the rest of its allowance" {
  allowance = Allowance { bytes: 10 }
  expect allowance.set_aside(7).hold(3) succeeds
  expect allowance.set_aside(7).hold(4) fails Cramped {}
  expect allowance.set_aside(11) fails Cramped {}
}
