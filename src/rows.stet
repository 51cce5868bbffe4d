// Courses that run straight across the street, with each one's joints away from its neighbors'.
import random { Rng }
import shading { vec2 }
import ./spacing { Length, Sizes, divide }
import ./stone { Blank }

// How many ways to lay a course are compared.
const tries = 24

// How many joints of a neighboring course each joint is compared with. Further ones hardly count.
const compared = 64

// Fills a tile that's `side` millimeters square. The sizes include a joint.
pub fn blanks(side: Length, lengths: Sizes, widths: Sizes, edit rng: Rng) -> List<Blank> {
  course_widths = divide(side, widths, edit rng)
  var courses = List<List<Int>>()
  for number in 0..course_widths.size {
    var neighbors = List<List<Int>>()
    if courses.last() is some(above) { neighbors.push(above) }

    // The last course also lies against the first one of the next tile.
    if number == course_widths.size - 1 and courses.first() is some(below) { neighbors.push(below) }

    courses.push(staggered_joints(side, lengths, neighbors, edit rng))
  }

  var laid = List<Blank>(), top = -rng.below(widths.low)
  for number, joints in courses {
    bottom = top + course_widths[number]
    for i in 1..joints.size {
      corners = [
        (joints[i - 1], top),
        (joints[i], top),
        (joints[i], bottom),
        (joints[i - 1], bottom),
      ]
      laid.push(Blank { corners: corners.map(((x, y)) => vec2(F32(x), F32(y))) })
    }

    top = bottom
  }

  laid
}

// Where a course's joints lie. The last is the first again, one tile further on.
fn staggered_joints(
  side: Length,
  lengths: Sizes,
  neighbors: [List<Int>],
  edit rng: Rng,
) -> List<Int> {
  var candidates = List<List<Int>>()
  for _ in 0..tries {
    var x = rng.below(side), joints: List<Int> = [x]
    for length in divide(side, lengths, edit rng) {
      x += length
      joints.push(x)
    }

    candidates.push(joints)
  }

  candidates.min_by(joints => crowding(joints, neighbors, side)) else panic("there are tries")
}

// Grows as joints come closer to lining up, which would make a weak street and a dull picture.
fn crowding(joints: [Int], neighbors: [List<Int>], side: Length) -> F32 {
  var total: F32 = 0
  for joint in joints[1..] {
    for course in neighbors {
      first = first_nearby(course, joint, side)
      for i in first..first + min(course.size, compared) {
        gap = (joint - course[i.floor_mod(course.size)]).floor_mod(side)
        total += 1 / F32(min(gap, side - gap) + 10).powi(2)
      }
    }
  }

  total
}

// Where the joints that are compared with `x` begin in a course. They may go on around its ends.
fn first_nearby(course: [Int], x: Int, side: Length) -> Int {
  if course.size <= compared { return 0 }

  along = course[0] + (x - course[0]).floor_mod(side)
  course.partition_point(joint => joint < along) - compared / 2
}
