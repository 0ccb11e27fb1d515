test "blocks that touch make one shape, and an empty one leaves a hole" {
  blocks = [
    Block { left: 0.0, right: 0.1, high: 0.5 },
    Block { left: 0.1, right: 0.2, high: 0.5 },
    Block { left: 0.2, right: 0.3, low: 0.25, high: 1.0 },
    Block { left: 0.3, right: 0.4, high: 0.0 },
    Block { left: 0.4, right: 0.5, high: 0.1 },
  ]

  expect area(blocks) == "M0 50V50H200V0H300V75H200V100H0ZM400 90V90H500V100H400Z"
  expect outline([blocks[0], blocks[4]]) == "M0 50V50H100M400 90V90H500"
}
