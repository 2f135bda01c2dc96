import ./movement { Fault }
import ./samples { marker, seam, small_cliff }

test "the seam and a marker are landmarks, but a look-alike and a common bed aren't" {
  expect landmarks_at(small_cliff(), 950 * foot) == Set.of([seam, marker])
  expect landmarks_at(small_cliff(:shale), 950 * foot) == Set.of([seam])
  expect landmarks_at(small_cliff(), 1300 * foot) == Set.of([marker])
}

test "nothing can be measured across a fault, or across two that lean opposite ways" {
  var cliff = small_cliff()
  cliff.history.movements = [:fault(Fault { x: 940 * foot, lean: 4, throw: -40 * foot })]
  expect landmarks_at(cliff, 939 * foot).has(marker) and landmarks_at(cliff, 950 * foot).is_empty()

  cliff.history.movements.push(:fault(Fault { x: 960 * foot, lean: -4, throw: foot }))
  expect landmarks_at(cliff, 950 * foot).is_empty()
}
