// An evenly spaced set of frames, written as render farms write it: 1001, 1001-1096, or 1001-1093x4
// for every fourth frame.

pub const max_frame = 1_000_000_000

pub type Frame = Int where 0 <= it <= max_frame
pub type Step = Int where 1 <= it <= max_frame
pub type Count = Int where 1 <= it <= max_frame + 1

// Each set of frames has one form: `last` is in the set, and a single frame has a step of 1.
pub type Frames { pub readonly first: Frame, pub readonly last: Frame, pub readonly step: Step }
  where first <= last and (last - first) % step == 0 and (first < last or step == 1)

pub Frames is Equal

// Returns `first` and every `step`th frame after it, up to `end`. Returns none if a number is out
// of range, or `end` is before `first`.
pub fn Frames.of(first: Int, end: Int, step: Int = 1) -> Frames? {
  if not (0 <= first <= end <= max_frame and 1 <= step <= max_frame) { return none }
  last = first + (end - first) / step * step
  Frames { first, last, step: if first == last { 1 } else { step } }
}

pub fn Frames.count(self) -> Count {
  claim @first + (result - 1) * @step == @last

  (@last - @first) / @step + 1
}

// The frame at this place in the list, counting from 0.
pub fn Frames.at(self, place: Int) -> Frame {
  require 0 <= place < @count()
  claim result == frame_at(self, place)

  @first + place * @step
}

// How many of these frames are lower than `number`. For one of them, that's its place in the list.
pub fn Frames.count_below(self, number: Int) -> Int {
  claim 0 <= result <= @count()
  claim every at in 0..@count() { (at < result) == (frame_at(self, at) < number) }
  claim if is_among(number, self) { result < @count() and frame_at(self, result) == number }

  if number <= @first { return 0 }
  if number > @last { @count() } else { (number - @first - 1) / @step + 1 }
}

pub fn Frames.has(self, frame: Frame) -> Bool {
  @first <= frame <= @last and (frame - @first) % @step == 0
}

pub fn Frames.has_all(self, other: Frames) -> Bool {
  claim result == is_within(other, self)

  // If any frame is missing, then the first, the second or the last is.
  prove is_among(other.first, other) and is_among(other.last, other)
  prove other.first == other.last or is_among(other.first + other.step, other)
  @has(other.first) and other.last <= @last and (other.count() == 1 or other.step % @step == 0)
}

pub fn Frames.list(self) -> List<Int> {
  claim result == listing(self)
  claim result.size == @count()
  claim every at, frame in result {
    is_among(frame, self) and (at == 0 or result[at - 1] < frame)
  }

  List.filled_by(@count(), at => @first + at * @step)
}

// Cuts a rising list into ranges and single frames. From the lowest that's left, it takes frames
// for as long as the gap stays the same. Three or more make a range, and otherwise it takes one.
pub fn pieces_of(frames: [Int]) -> List<Frames> {
  proved require are_rising_frames(frames)
  claim result.flat_map(piece => listing(piece)) == frames

  var pieces = List<Frames>(), start = 0
  while start < frames.size {
    piece = first_piece(frames[start..])
    pieces.push(piece)
    start += piece.count()
  }

  pieces
}

fn first_piece(frames: [Int]) -> Frames {
  proved require frames.size > 0 and are_rising_frames(frames)
  claim result.count() <= frames.size and listing(result) == frames[..result.count()]

  first = frames[0]
  if frames.size < 3 or frames[2] - frames[1] != frames[1] - first {
    return Frames { first, last: first, step: 1 }
  }

  step = frames[1] - first
  var count = 3
  while count < frames.size and frames[count] - frames[count - 1] == step {
    invariant every at in 0..count { frames[at] == first + at * step }

    count += 1
  }

  piece = Frames { first, last: frames[count - 1], step }
  prove piece.count() == count
  piece
}

pub Frames is Shown {
  fn text(self) -> Text {
    if @first == @last { return "{@first}" }
    if @step == 1 { "{@first}-{@last}" } else { "{@first}-{@last}x{@step}" }
  }
}

pub Frames is FromText {
  misfit = "must be frames from 0 to 1000000000, such as 1001, 1001-1096 or 1001-1096x4"

  fn read(text: Str) -> Frames? {
    (span, step) = text.cut('x')
    (first, end) = span.cut('-')
    Frames.of(try number(first), try number(end else first), try number(step else "1"))
  }
}

fn number(digits: Str) -> Int? { Int.of(try digits.to_u64()) }

// Every frame of `part` is one of `whole`.
pub spec fn is_within(part: Frames, whole: Frames) -> Bool {
  every frame: Frame {
    if is_among(frame, part) { is_among(frame, whole) }
  }
}

pub spec fn listing(frames: Frames) -> [Int] {
  range_list(0, frames.count()).map(at => frame_at(frames, at))
}

pub spec fn are_rising_frames(numbers: [Int]) -> Bool {
  (every number in numbers { 0 <= number <= max_frame }) and every j in 0..numbers.size {
    every i in 0..j { numbers[i] < numbers[j] }
  }
}

pub spec fn frame_at(frames: Frames, at: Int) -> Int { frames.first + at * frames.step }

pub spec fn is_among(frame: Int, frames: Frames) -> Bool {
  frames.first <= frame <= frames.last and (frame - frames.first) % frames.step == 0
}

pub proof fn part_has_fewer(part: Frames, whole: Frames) {
  require is_within(part, whole)
  claim part == whole or part.count() < whole.count()

  prove whole.has_all(part)
}
