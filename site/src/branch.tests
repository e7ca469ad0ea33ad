import ./samples { branch_of }
import ./visitor { opening_bolt }
import ./world { meter }

test "a branch is rough, but stays near its line, and stops at its tip" (seed: u32) {
  branch = branch_of(opening_bolt(), [(720, 600), (2500, 600)], seed)
  strays = branch.segments.map(segment => (segment.to.y - 600 * meter).abs())
  expect 15 * meter < (strays.max() else 0) < 260 * meter
  expect branch.segments.last()?.to == Point { x: 2_500 * meter, y: 600 * meter }
  expect branch.segments.all(segment => segment.strength == 80)
}

test "a branch turns each corner of its line" (seed: u32) {
  branch = branch_of(opening_bolt(), [(330, 1150), (-900, 1400), (-900, 700), (0, 300)], seed)
  corners = [Point { x: -900 * meter, y: 1400 * meter }, Point { x: -900 * meter, y: 700 * meter }]
  expect corners.all(corner => branch.segments.any(segment => segment.to == corner))
}
