import ./staging { ewes_at, open, play }

test "the boss has her open both gates before she drives" {
  var run = ewes_at([(5.0, 7.0)])
  expect advise(run) == :open_yard_gate
  open(edit run, [:yard])
  expect advise(run) == :open_race_gate
  open(edit run, [:race])
  expect advise(run) == :drive
  open(edit run, [:ewe_return])
  expect advise(run) == :shut_return
}

test "the advice follows the last sheep through the yards" {
  (spot, advice): ((F64, F64), Advice?) = each(
    ((11.0, 7.0), Advice.feed_the_race),
    ((16.0, 7.5), Advice.start_the_race),
    ((18.0, 7.5), Advice.sort),
    ((23.0, 11.0), Advice.fetch_back),
    ((23.0, 4.0), none),
  )
  var run = ewes_at([spot])
  open(edit run, [:race])
  play(edit run, 1)
  expect advise(run) == advice
}

test "trouble comes before anything else" {
  (hand, advice) =
    each(((17.0, 9.0), Advice.no_way_through), ((19.0, 9.0), Advice.ahead_of_shoulder))
  var run = ewes_at([(18.0, 7.5), (5.0, 7.0)], hand: hand)
  play(edit run, 2)
  expect advise(run) == advice
}
