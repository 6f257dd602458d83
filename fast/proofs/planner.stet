part of planner

spec fn pace_of(options: Options) -> u32 { u32(min(options.steps_per_update, u32.max_value())) }
spec fn Planner.pace(self) -> u32 { pace_of(@options) }

// The next step's first draw is `at` past the place, unless there are no more steps.
spec fn Planner.has_reached(self, place: Place, at: Int) -> Bool {
  @has_picks()
    and @options.steps_per_update <= u32.max_value()
    and @handlers == track_after(@options, @steps_taken()).handlers
    and (@steps_left == 0
      or (place.count + at >= 0 and place.rng(at) == track_after(@options, @steps_taken()).rng))
}

// The picks still to come are the scheduler's, and none of its draws so far was thrown away.
spec fn Planner.has_picks(self) -> Bool {
  (start, drawn) = (random.stream(@options.seed, 1), @steps_taken() + block_size - @next_pick)
  @handlers.size == @options.processors <= most_processors
    and @steps_taken() >= 0
    and @next_pick <= @picks.size == block_size
    and @scheduler.is_at(answered_times(start, @options.processors, drawn))
    and every i in @next_pick..block_size {
      @picks[i] == @options.pick(@steps_taken() + i - @next_pick)
    }
}

proof fn draws_are_picks(shorts: [u32], origin: Rng, bound: u32, first_step: Int) {
  require bound >= 1, first_step >= 0

  spec start = answered_times(origin, bound, first_step)

  require every i in 0..shorts.size {
    draws.stands_for(shorts[i], output(skipped(start, i)), [bound])
  }

  claim skipped(start, shorts.size) == answered_times(origin, bound, first_step + shorts.size)
  claim every i in 0..shorts.size {
    draws.scale(shorts[i], bound) == stream.later_answer(origin, bound, first_step + i)
  }

  decreases shorts.size

  if shorts.size > 0 {
    last = shorts.size - 1
    draws_are_picks(shorts[..last], origin, bound, first_step)
    stream.kept_is_scaled(skipped(start, last), bound)
  }
}

// Some steps in a row, and the place of the first one's draws.
spec data Course { options: Options, first_step: Int, place: Place }

spec fn Course.pace(self) -> u32 { pace_of(@options) }

spec fn Course.has_cues(self, run: [Cue]) -> Bool {
  @place.count >= 0
    and @options.steps_per_update <= u32.max_value()
    and is_run(run, @place, @pace())
}

spec fn Course.has_inputs(self, picks: [u32], run: [Cue]) -> Bool {
  @has_cues(run)
    and @first_step >= 0
    and every i in 0..picks.size { picks[i] == @options.pick(@first_step + i) }
}

// Some of the steps have left these handlers, made these events and taken this many draws.
spec fn Course.has_reached(
  self,
  handlers: [Event],
  events: [Event],
  step_count: Int,
  draw_count: Int,
) -> Bool {
  opaque

  if @options.processors > most_processors { return false }
  now = track_after(@options, @first_step + step_count)
  handlers == now.handlers
    and track_after(@options, @first_step).events + events == now.events
    and @place.rng(draw_count) == now.rng
}

spec fn Course.turn(self, handler: Event, at: Int) -> track.Turn {
  whole_turn(handler, @place.rng(at), @options.steps_per_update)
}

proof fn step_follows_track(
  course: Course,
  picks: [u32],
  run: [Cue],
  handlers: [Event],
  events: [Event],
  i: Int,
  at: Int,
) {
  require 0 <= i < picks.size,
    course.has_inputs(picks, run),
    course.has_reached(handlers, events, i, at)
  claim picks[i] < handlers.size
  claim every later: Size {
    turn = course.turn(handlers[picks[i]], at)
    if course.place.rng(later) == turn.rng {
      course.has_reached(
        handlers.with_item_at(picks[i], turn.handler),
        events + turn.events,
        i + 1,
        later,
      )
    }
  }
}

// A step has a cue for each draw that it may take.
proof fn cues_from(course: Course, run: [Cue], at: Int) {
  require course.has_cues(run), 0 <= at, at + most_draws <= run.size
  claim every k in 0..most_draws {
    is_cue(run[at + k], course.place.rng(at + k), course.pace())
      and course.place.rng(at + k + 1) == advanced(course.place.rng(at + k))
  }
}

// The table's move is the handler's turn, unless the cue says that it wakes or goes idle.
spec fn is_like_its_move(handler: Event, cue: u64, rng: Rng, pace: u32) -> Bool {
  (move, own, processor) =
    (moves[handler & state_bits], handler_turn(handler, rng), handler & processor_bits)
  pace >= 1
    and if (cue & move.unusual & cues.naps) == 0 {
      own.handler == move.applied(handler, cue)
        and own.events == (if move.event_count == 0 { [] } else { [own.handler] })
        and own.rng == skipped(rng, move.draw_count - 1)
        and ((cue & move.unusual) != 0) == (answer(own.rng, pace) == 0)
    } else if (handler & state_bits) == idle {
      own.rng == advanced(rng)
        and own.handler == processor | free
        and own.events == [processor | waking]
    } else {
      own.rng == advanced(rng)
        and own.handler == processor | idle
        and own.events == [processor | idle]
    }
}

proof fn move_is_a_handler_turn(handler: Event, cue: Cue, rng: Rng, pace: u32) {
  require is_cue(cue, rng, pace),
    cues.takes_one_draw(advanced(rng), pace),
    cues.takes_one_draw(advanced(advanced(rng)), pace)
  claim is_like_its_move(handler, u64(cue), rng, pace)

  unfold skipped(rng, 3) 4
  unfold is_cue(cue, rng, pace)
  flags_of(cue)
  state = handler & state_bits
  if state >= visiting {
    move_measures(handler, u64(cue))
  } else {
    move_does_not_measure(handler, u64(cue))
  }
}

proof fn flags_of(cue: Cue) {
  spec wide = u64(cue)
  spec naps = (cue & cues.naps) != 0
  claim ((wide & (cues.naps | cues.updates_after_2)) != 0)
    == (naps or (cue & cues.updates_after_2) != 0)
  claim ((wide & (cues.naps | cues.updates_after_4)) != 0)
    == (naps or (cue & cues.updates_after_4) != 0)
  claim ((wide & (cues.naps | cues.updates_after_2) & cues.naps) != 0) == naps
  claim ((wide & (cues.naps | cues.updates_after_4) & cues.naps) != 0) == naps
}

proof fn move_measures(handler: Event, cue: u64) {
  require (handler & state_bits) >= visiting

  spec state = handler & state_bits
  spec move = moves[state]
  spec shift = if state < visiting + 8 { band_shifts[0] } else { band_shifts[1] }
  spec band = (cue >> shift) & 7
  claim move.applied(handler, cue) == track.measured(handler, band)
  claim move.unusual == cues.updates_after_2 and move.draw_count == 2 and move.event_count == 0

  prove move.kept == ~u64(state_bits) and move.chosen == u64(7) << shift by { cases state }
  prove (cue & move.chosen) == band << shift
  move_notes_a_band(state, band, shift)
  prove (handler & 7) == state % 8
}

proof fn move_notes_a_band(state: Int, band: Int, shift: Int) {
  require visiting <= state <= state_bits, 0 <= band < 8
  require shift == if state < visiting + 8 { band_shifts[0] } else { band_shifts[1] }

  spec move = moves[state]
  claim (band << shift) * move.placed < 1 << 40
      and u64((band << shift) * move.placed) | move.added
        == (u64(8 + band) <<% (8 + 4 * (state % 8)))
          | u64(if state % 8 == 0 { ending } else { state - 1 }) by {
    cases state, band
  }
}

proof fn move_does_not_measure(handler: Event, cue: u64) {
  spec state = handler & state_bits
  spec move = moves[state]

  require state < visiting

  claim if state == free {
    move.applied(handler, cue)
        == (handler & processor_bits) | u64(visiting + (cue & cues.opening_bits))
      and move.unusual == cues.naps | cues.updates_after_4
      and move.draw_count == 4
      and move.event_count == 1
  }

  claim if state == idle {
    move.applied(handler, cue) == handler
      and move.unusual == cues.naps | cues.updates_after_2
      and move.draw_count == 2
      and move.event_count == 0
  }

  claim if state >= ending {
    move.applied(handler, cue) == handler & ~u64(state_bits)
      and move.unusual == cues.updates_after_1
      and move.draw_count == 1
      and move.event_count == 1
  }
}

proof fn usual_move_is_a_turn(course: Course, run: [Cue], handler: Event, at: Int) {
  spec move = moves[handler & state_bits]
  spec turn = course.turn(handler, at)

  require course.has_cues(run),
    0 <= at,
    at + most_draws <= run.size,
    (u64(run[at]) & move.unusual) == 0

  claim turn.handler == move.applied(handler, u64(run[at]))
  claim turn.events == if move.event_count == 0 { [] } else { [turn.handler] }
  claim turn.rng == course.place.rng(at + move.draw_count)

  cues_from(course, run, at)
  move_is_a_handler_turn(handler, run[at], course.place.rng(at), course.pace())
  stream.skips_add_up(course.place.origin, course.place.count + at, move.draw_count - 1)
  prove is_cue(
    run[at + move.draw_count - 1],
    course.place.rng(at + move.draw_count - 1),
    course.pace(),
  )
}
