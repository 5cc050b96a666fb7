import ./helpers { april, july, october, track }
import ./herd { Ball }

test "a decoy goes the wedge's other way, to another ball's dot" {
  near = Ball { thaw: track(april(0, 0), july(2, 0)), frost: track(july(2, 0), october(2, 1)) }
  far = Ball { thaw: track(april(1, 1), july(4, 1)), frost: track(july(4, 1), october(4, 2)) }
  herd = Herd.of([near, far], :east_north_east, :south, 6) else panic("they didn't fit")
  expect decoys_in(herd) == [track(april(1, 1), july(2, 0))]
}
