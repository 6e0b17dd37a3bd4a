// The lemmas behind the claims about head starts.
part of plan

proof fn lacks_only_wanted_frames(night: Night, shot: Shot, granted: Version?) {
  claim every frame in lacking(night, shot, granted) {
    is_among(frame, shot.wants.frames)
      and not is_done_in(night, shot.needs, shot.done, frame, shot.wants.quality)
      and not (granted is some(version)
        and version.quality == shot.wants.quality
        and is_among(frame, version.frames))
  }

  claim if granted == shot.wants { lacking(night, shot, granted).size == 0 }

  none_left(night, shot, shot.wants)
}

proof fn is_in_a_piece(pieces: [Frames], frame: Int) {
  require pieces.flat_map(piece => listing(piece)).has(frame)
  claim any piece in pieces { is_among(frame, piece) }
}
