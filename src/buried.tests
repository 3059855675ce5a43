// A fence or an assignment that lies wholly on others would be lost, or would hide part of them.
import ./samples { assigned, refusal, two_fields, wire_fence }
import ./settlement { settle }
import ./village { Assignment, Fence, Village }

// At this tolerance, two lines may overlap by 3 m.
fn surveyed_roughly(fences: [Fence], assignments: [Assignment] = []) -> Village {
  var village = Village { ..two_fields(assignments), fences: copy fences }
  village.rules.tolerance = 1
  village
}

const panel = wire_fence(41, 43.5, 100)

test "a panel that's recorded over sound fences is refused, in any order" {
  sound = wire_fence(0, 100)
  expect refusal(surveyed_roughly([sound, panel])) == "fences 2 and 1 overlap near (50.00, 41.00)"
  expect refusal(surveyed_roughly([panel, sound])) == "fences 1 and 2 overlap near (50.00, 41.00)"
  expect refusal(surveyed_roughly([wire_fence(0, 42.25), wire_fence(42.25, 100), panel]))
    == "fences 3 and 1 overlap near (50.00, 41.00)"
}

test "so is an assignment that lies wholly on another" {
  (ann, bob) = (assigned("Ann", 0, 100), assigned("Bob", 41, 43.5))
  expect refusal(surveyed_roughly([], [ann, bob]))
    == "assignments 2 and 1 overlap near (50.00, 41.00)"
  expect refusal(surveyed_roughly([], [bob, ann]))
    == "assignments 1 and 2 overlap near (50.00, 41.00)"
}

test "a panel between sound fences is paid for, and a small overlap is allowed" {
  expect settle(surveyed_roughly([wire_fence(0, 41), wire_fence(43.5, 100), panel])).cost == 25
  expect settle(surveyed_roughly([wire_fence(0, 52), wire_fence(50, 100, 100)])).cost == 480
}
