// These tests watch the poles that share a spot, in the finished picture.
import random
import ./model
import ./parts { Parts }
import ./picture
import ./samples
import ./search { Act }
import ./stage { Spot }
import ./viewer { Area, Screen }

// Returns the areas that mustn't be covered.
fn areas_of(parts: Parts, screen: Screen, frame: Int) -> List<Area> {
  [
    screen.circle_area(parts.face, frame),
    screen.circle_area(parts.underside, frame),
    screen.words_area(parts.name, frame),
    screen.words_area(parts.warning, frame),
  ]
}

fn any_overlap(these: [Area], those: [Area]) -> Bool {
  these.any(one => those.any(other => one.overlaps(other)))
}

// Returns a loop in which every plate nearly falls, and the two to four that share a spot. They may
// be anywhere in the file, and anywhere on the floor.
fn sharing_a_spot(seed: u16) -> (Act, List<Size>) {
  var rng = random.new(seed)
  count = 2 + rng.below(3)
  var stage = samples.row(List.filled(count + rng.below(7), (0, 0, 1)))
  stage.speed = 100_000

  names = ["P", "Saucer ", "Great Grandmother's Willow Pattern ", "おばあさんの青い柳模様の皿"]
  shared = Spot { x: rng.below(3) * 4000, y: rng.below(3) * 2000 }
  var route = List.filled_by(stage.plates.size, plate => Size(plate))
  rng.shuffle(edit route)
  for turn, plate in route {
    apart = Spot { x: rng.below(9) * 1000, y: rng.below(5) * 1000 + 1 }
    stage.plates[plate].spot = if turn < count { shared } else { apart }
    stage.plates[plate].name = "{names[rng.below(names.size)]}{plate}"
  }

  held = model.hands(stage, route, 0, 20)
  for plate in route { stage.plates[plate].lasts = model.longest_wait(held, plate) }
  (search.with_bow(stage, route, none), route[..count])
}

test "at a shared spot nothing covers a plate or a name, and each has its own name and glow" (
  seed: u16,
) {
  (act, sharing) = sharing_a_spot(seed)
  screen = Screen(picture.draw(act))
  all = sharing.map(plate => Parts(screen, act.show.stage.plates[plate].name))
  (plume, cheer) = (screen.one("d", "M-5 -54Q"), screen.saying("Brava!")[0])
  for frame in 0..screen.frames {
    areas = all.map(parts => areas_of(parts, screen, frame))
    for i, parts in all {
      [face, underside, name, _] = areas[i] else panic("four areas")
      for j in 0..i { expect not any_overlap(areas[i], areas[j]) }
      expect not any_overlap([face, underside], [name])

      // They're in the picture, and under its heading.
      for area in areas[i] {
        expect area.left >= 0.0 and area.right <= 960.0 and area.top > 59.0
      }

      // The name is just under its plate, and isn't as close under any other.
      center = screen.at(parts.face, frame)
      expect name.left < center.x + 5.0 and center.x - 5.0 < name.right and center.y < name.top
      for j, other in all {
        there = screen.at(other.face, frame)
        if j != i and name.left < there.x < name.right { expect there.y < center.y }
      }

      // The glow is round its own plate, and fades out well before the middle of any other.
      glow = screen.at(parts.glow, frame)
      reach = screen.at(parts.glow, frame, x: 58.0).distance(glow)
      for j, other in all {
        distance = screen.at(other.face, frame).distance(glow)
        expect if j == i { distance < 0.2 * reach } else { distance > 1.4 * reach }
      }

      // While she's there, neither she nor her cheer is in the way.
      if screen.at(screen.feet(), frame).distance(screen.at(parts.name, frame, x: -26.0)) < 2.0 {
        expect screen.at(plume, frame, x: -22.0, y: -69.0).y > name.bottom
        if screen.is_shown(cheer, frame) {
          expect not any_overlap([screen.words_area(cheer, frame)], areas[i])
        }
      }
    }
  }
}

test "a fan leans away from a plate behind it, and from the next fan" {
  spots: List<(Int, Int)> = each(
    [(1, 0), (1, 0), (1, 1), (0, 0), (2, 0)],
    [(0, 0), (0, 0), (1, 0), (1, 0)],
    [(0, 0), (0, 0), (1, 0), (1, 0), (1, 0), (2, 1)],
    [(0, 0), (2, 0), (0, 0), (2, 0), (0, 0), (2, 0), (0, 0), (2, 0)],
  )
  var stage = samples.row(spots.map(((x, _)) => (x, 20, 1)))
  for plate, (_, y) in spots { stage.plates[plate].spot.y = y * 1000 }
  route = List.filled_by(spots.size, plate => Size(plate))
  stage.speed = 100_000
  screen = Screen(picture.draw(search.with_bow(stage, route, none)))
  all = stage.plates.map(plate => Parts(screen, plate.name))
  for frame in 0..screen.frames {
    areas = all.map(parts => areas_of(parts, screen, frame)[..3].map(area => area))
    for i in 0..all.size {
      for j in 0..i { expect not any_overlap(areas[i], areas[j]) }
    }
  }
}

test "a plate that falls from a fan crashes under its own pole's tip" {
  var stage = samples.row([(0, 30, 2); 4])
  weak: Size = each(0..4)
  stage.plates[weak].lasts = 1
  act = samples.briefly_planned(stage)
  expect act.show.fall?.plate == weak

  screen = Screen(picture.draw(act))
  tip = screen.at(Parts(screen, "P{weak}").glow, 0)
  expect (screen.at(screen.saying("CRASH!")[0], screen.frames).x - tip.x).abs() < 0.2
}
