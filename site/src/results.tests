import ./batch { Tally }

fn summary_of(pan: Int, floor: Int) -> Text {
  tally = Tally { pan, bowl: 200, floor }
  reasons = Reasons { cracked: 20, dried_out: 0, needed_longer: 0 }
  summary(Score {
    perfect: 150,
    scorched: 30,
    stubborn: 20,
    reasons,
    wasted: 110,
    tally,
    scoop: 280,
  })
}

test summary_of {
  0, 80 => "Of 280 kernels, 200 reached the bowl and 80 fell on the floor."
  1, 79 => "Of 280 kernels, 200 reached the bowl, 1 stayed in the pan and 79 fell on the floor."
}

fn reasons_of(cracked: Int, dried_out: Int, needed_longer: Int) -> Text {
  reasons_for(Reasons { cracked, dried_out, needed_longer })
}

test reasons_of {
  6, 0, 0   => "6 cracked"
  6, 0, 134 => "6 cracked, 134 needed longer"
  1, 2, 3   => "1 cracked, 2 dried out, 3 needed longer"
  0, 0, 0   => ""
}

test "the plates say how the bowl stands against the book" {
  expect remark(:new_best) == "New best!" and remark(:cooks_batch) == "This was the cook's batch."
  expect remark(:to_beat(Mark { wasted: 5, tenths: 364 }))
    == "Best to beat: 5 wasted in 36.4 seconds."
  expect figures(Mark { wasted: 0, tenths: 450 }) == "0 wasted in 45.0 seconds"
}
