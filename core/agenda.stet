// A queue of the steps that are waiting to be revised, each at most once.
//
// A step sits out a turn for each time in a row that it has been revised in vain. Otherwise one
// that only shares a name with a long loop would be revised in every round.

pub type Agenda {
  waiting: Deque<Turn> = Deque(),
  is_waiting: List<Bool>,
  times_in_vain: List<Int>,
  revised_in_vain: List<Size> = [],
}

data Turn { at: Size, to_sit_out: Int }

pub fn Agenda.new(step_count: Size) -> Agenda {
  Agenda { is_waiting: List.filled(step_count, false), times_in_vain: List.filled(step_count, 0) }
}

pub inline fn Agenda.add(edit self, at: Size) {
  if not replace(edit @is_waiting[at], true) {
    @waiting.push_back(Turn { at, to_sit_out: @times_in_vain[at] })
  }
}

pub inline fn Agenda.next(edit self) -> Size? {
  loop {
    Turn { at, to_sit_out } = try @waiting.pop_front()
    if to_sit_out == 0 {
      @is_waiting[at] = false
      return at
    }

    @waiting.push_back(Turn { at, to_sit_out: to_sit_out - 1 })
  }
}

pub fn Agenda.note(edit self, at: Size, was_in_vain: Bool) {
  @times_in_vain[at] = if was_in_vain { @times_in_vain[at] + 1 } else { 0 }
  if @times_in_vain[at] == 1 { @revised_in_vain.push(at) }
}

// This only takes time for the steps that were used, where `new` takes some for every step.
pub fn Agenda.clear(edit self) {
  for turn in @waiting { @is_waiting[turn.at] = false }
  for at in @revised_in_vain { @times_in_vain[at] = 0 }
  @waiting.clear()
  @revised_in_vain.clear()
}
