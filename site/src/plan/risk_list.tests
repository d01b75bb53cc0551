import ../rules/helpers { bus, to_work, train }

test "a change is named after the vehicle just before it" {
  ferry = Leg { id: 9, mode: :ferry, from: "Pier", to: "Island", minutes: 20 }
  expect describe([bus, train, to_work, ferry], :missed(3))
    == "Changing from train to ferry at Pier"
}
