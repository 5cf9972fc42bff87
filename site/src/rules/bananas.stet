// Whose a banana is. A banana is just the spot where it lies, and is kept in one place at a time.
// It starts in the crew's `waiting_bananas`, and moves to a probe's `banana` when it's handed out.
// It's gone once that probe trips on it.
//
// A probe that's left to itself sets off at once, and loses its banana if anything stops it. Under
// the whistle a probe picks its own moment, and keeps its banana whatever happens, so that one
// banana never brings out a second probe.
part of crew

// Every banana on the ground, whether or not it has been handed out.
pub fn Crew.bananas(self) -> List<Vector> {
  @waiting_bananas + @probes.filter_map(probe => probe.banana)
}

// It's put within reach, since a probe would run for ever after one that it couldn't step on.
pub fn Crew.drop_banana(edit self, spot: Vector) {
  @waiting_bananas.push(xy(in_view(spot).x, spot.y.clamp(0.0, F64(ground.height))))
}

// Gives the banana that has waited longest to the nearest probe that can be tempted. It goes on
// waiting if there's none, or if that one can't leave its post for the rain that's landing there.
pub fn Crew.hand_out_banana(edit self, sky: [Drop], tick: Int) {
  claim @is_called == old @is_called and @probes.size == old @probes.size
  claim every index, probe in old @probes {
    if probe.is_down() { identical(@probes[index], probe) } else { not @probes[index].is_down() }
  }

  claim if have_time_to_fall(old @probes, sky, tick) { have_time_to_fall(@probes, sky, tick) }
  claim count_called_out(old @probes, @probes) + @waiting_bananas.size <= old @waiting_bananas.size

  [banana, ..] = @waiting_bananas else return
  tempted =
    List.filled_by(@probes.size, index => index).filter(index => @probes[index].can_be_tempted())
  nearest = tempted.min_by(index => @probes[index].feet().distance_to(banana)) else return
  edit probe = @probes[nearest]
  if probe.is_at_attention() and not probe.can_fall_in_time(sky, tick) { return }
  probe.accept_banana(@waiting_bananas.remove(0))
  if not @is_called { probe.begin(:chasing_banana) }
}

// Without the whistle, a banana that isn't being chased goes back to wait for the next probe.
pub fn Crew.take_back_bananas(edit self) {
  claim @is_called == old @is_called and @probes.size == old @probes.size
  claim every index, probe in old @probes {
    @probes[index].character == probe.character
      and identical(@probes[index].stance, probe.stance)
      and identical(@probes[index].activity, probe.activity)
  }

  if @is_called { return }
  for edit probe in @probes {
    if not probe.is_chasing_banana() and probe.give_up_banana() is some(banana) {
      @waiting_bananas.push(banana)
    }
  }
}

pub fn Crew.clear_bananas(edit self) {
  claim @waiting_bananas.is_empty() and every probe in @probes { probe.banana is none }

  @waiting_bananas.clear()
  for edit probe in @probes { _ = probe.give_up_banana() }
}
