import ./model

fn parsed(text: Str) -> Frames { Frames.read(text) else panic("the test's frames are valid") }

test "frames are printed with the last one that's really in the set" {
  expect parsed("1001-1096").text() == "1001-1096"
  expect parsed("1001-1096x4").text() == "1001-1093x4"
  expect parsed("1001-1003x4").text() == "1001"
  expect parsed("0").text() == "0"
}

test "frames can be listed and counted" {
  expect parsed("1-10x4").list() == [1, 5, 9]
  expect parsed("0-1000000000").count() == 1_000_000_001
}

test "text that isn't a set of frames is refused" {
  text = each("", "-1", "5-1", "1-", "1-5x", "1-5x0", "1-5x-1", "1,2", " 1", "+1", "1-1000000001")
  expect Frames.read(text) is none
}

test "a set reads back from its text" (first: Frame, end: Frame, step: Step) {
  frames = Frames.of(min(first, end), max(first, end), step) else panic("these are in range")
  expect Frames.read(frames.text()) == frames
}

test "has_all agrees with the lists, for every pair of small sets" {
  var sets = List<Frames>()
  for first in 0..9 {
    for end in first..9 {
      for step in 1..5 { sets.push(parsed("{first}-{end}x{step}")) }
    }
  }

  for whole in sets {
    for part in sets {
      expect whole.has_all(part) == part.list().all(frame => whole.list().has(frame))
    }
  }
}

test "count_below agrees with the list" {
  frames = parsed(each("3", "3-9", "3-9x2", "0-9x4"))
  for number in -1..12 {
    expect frames.count_below(number) == frames.list().count(frame => frame < number)
  }
}

fn written(frames: [Int]) -> Text { pieces_of(frames).map(piece => piece.text()).join(",") }

test "three or more frames with the same gap make a range, starting from the lowest" {
  expect written([1, 5, 6, 7, 9, 11, 13, 14]) == "1,5-7,9-13x2,14"
  expect written([1, 3, 4, 5]) == "1,3-5"
  expect written([2, 3]) == "2,3"
  expect written([0, 500_000_000, 1_000_000_000]) == "0-1000000000x500000000"
  expect written([]) == ""
}

test "every set of the first twelve frames is written as the plain model writes it" {
  all = parsed("0-11").list()
  for bits in 0..4096 {
    frames = all.filter(frame => (bits >> frame) & 1 == 1)
    expect written(frames) == model.written(frames).join(",")
  }
}
