// The format of a link. The code after its # is these bytes, in base64url. Numbers are big-endian,
// and a point is its x and then its y, in whole meters, with two bytes for each.
//
// A plain link is version 1. It's for a bolt that has its forks on and no branches:
//   1 byte   the version
//   4        the seed
//   4        where the listener stands, as a point on the ground
//   4 each   the points of the trunk's line
//   2        how many points that was, so that a link that's cut short is nearly always refused
//
// Any other bolt has an extended link. That's version 2 if its forks are on, and version 3 if
// they're off, whether or not it has branches. The counts come first, so that no part of an
// extended link is a link:
//   1 byte   the version
//   2        how many points the trunk's line has
//   2        how many branches there are
//   then     the whole plain link that the bolt would have with its forks on and no branches
//   then     each branch, in the order that they were added
//
// A branch begins with the segment that it hangs from:
//   16 bytes that segment's two ends, in centimeters, with four bytes for each x and y
//   1        its strength
//   4        its depth
//   4        the branch's seed
//   2        how many points the branch's line has
//   4 each   those points
import codec
import ./bolt { Bolt, all_hang }
import ./branch { Branch, start_on }
import ./segment { Segment, Strength }
import ./sketch { Sketch }
import ./stroke { Stroke, longest }
import ./world { Across, Height, Point, Vector, meter }

part link_writer, link_reader, link_proofs

// A change to the way that bolts grow needs a new version, or old links would show other bolts.
const plain_version = 1
const version_with_branches = 2
const version_without_forks = 3

const point_size = 4

// Where each field of a plain link begins, and how many of its bytes aren't the line's points.
const seed_at = 1
const listener_at = 5
const plain_size_without_line = 11

// Where an extended link has the count of the trunk's points, and where its plain link begins.
const trunk_count_at = 1
const plain_link_at = 5

// Where each field of a branch begins.
const parent_from_at = 0
const parent_to_at = 8
const parent_strength_at = 16
const parent_depth_at = 17
const branch_seed_at = 21
const branch_count_at = 25
const branch_line_at = 27
