import ./helpers { april, july, october, track }

test "a track misleads only if a wrong dot of the next survey is strictly nearer" {
  far = track(april(0, 0), july(3, 0))
  tied = track(april(-2, 1), july(0, 1))
  other_season = track(july(-3, 2), october(-2, 2))
  expect misleading([far, tied, other_season]) == [far]
}
