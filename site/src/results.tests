import ./batch { Tally }

fn summary_of(pan: Int, floor: Int) -> Text {
  tally = Tally { pan, bowl: 200, floor }
  summary(Score { perfect: 150, scorched: 30, stubborn: 20, tally, scoop: 280 })
}

test summary_of {
  0, 80 => "Of 280 kernels, 200 reached the bowl and 80 fell on the floor."
  1, 79 => "Of 280 kernels, 200 reached the bowl, 1 stayed in the pan and 79 fell on the floor."
}
