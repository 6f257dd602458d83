// Works out what the farm's handlers and its grower do, step by step. That depends only on the
// seed, and not on the Rcu. What each step is can't be predicted, so the usual ones are looked up
// in a table and take no branch.

part proofs/planner

import random { Rng }
import ../farm { Options, longest_read }
import ../proofs/stream { Place, advanced, answer, answered_times, output, skipped }
import ./cues { Cue, band_shifts, is_cue, is_run, row_size }
import ./draws { Draws, block_size }
import ./proofs/track { handler_turn, track_after, whole_turn }

// A handler's state, and also the record of a step that needs the Rcu, which is the state that the
// step left. From the lowest bit up, it has:
//
//      8 bits   a code
//     32 bits   for each measurement of the visit, a nibble with `noted_bit` plus its band
//     24 bits   the processor
pub type Event = u64

const measurements_shift = 8
const processor_shift = 40

pub const most_processors = 1 << 24
pub const processor_bits: u64 = (most_processors - 1) << processor_shift

// A measurement's nibble has this bit once it has been made, so that band 0 isn't taken for none.
pub const noted_bit = 8
pub const nibble_size = 4

// The codes. As a state, `visiting` is added to a cue's opening, whose length counts down with each
// measurement. As an event, it begins a read.
pub const visiting = 16
pub const free = 0  // as an event, the read ends
pub const idle = 1
pub const ending = 2     // only a state: the next step ends the read
pub const waking = 3     // only an event
pub const updating = 8   // only an event, which is added to a recipe's number
pub const unticked = 32  // added to an event that isn't the last of its step
pub const state_bits = 31

// The part of a code that's below `visiting`.
const deed_bits = visiting - 1

// A recipe's number has its stage in this many bits, and its sensor in the next.
const stage_width = 2
pub const recipe_count = 8

pub inline fn recipe_number(sensor: Int, stage: Int) -> Int { (sensor << stage_width) + stage }

// What any event says.
pub inline fn processor_of(event: Event) -> Int { Int(event >> processor_shift) }
pub inline fn begins_read(event: Event) -> Bool { (event & visiting) != 0 }
pub inline fn ends_step(event: Event) -> Bool { (event & unticked) == 0 }

// What an event does if it doesn't begin a read. If it's none of these, its processor goes idle.
pub inline fn ends_read(event: Event) -> Bool { (event & deed_bits) == free }
pub inline fn wakes(event: Event) -> Bool { (event & deed_bits) == waking }
pub inline fn replaces_table(event: Event) -> Bool { (event & updating) != 0 }

// What the beginning of a read says, and what its end does.
pub inline fn sensor_read_by(event: Event) -> Int { cues.opening_sensor(event) }

pub inline fn measurements_of(event: Event) -> u32 {
  u32((event >> measurements_shift) & 0xffff_ffff)
}

// What an update says.
pub inline fn sensor_updated_by(event: Event) -> Int { Int((event >> stage_width) & 1) }
pub inline fn recipe_of(event: Event) -> Int { Int(event & (recipe_count - 1)) }

// What a step does in each state, unless it's unusual.
type Move {
  kept: u64 = ~u64(state_bits),
  chosen: u64 where it <= 0xffff = 0,
  placed: u64 where it <= 1 << 32 = 0,
  added: u64,
  unusual: u64,  // the cues that make it so
  draw_count: Int where 1 <= it <= 4,
  event_count: Int where 0 <= it <= 1 = 0,
  padding: u64 = 0,  // to a power of two
}

inline fn Move.applied(self, state: Event, cue: u64) -> Event {
  (state & @kept) | ((cue & @chosen) * @placed) | @added
}

const state_count = state_bits + 1
const moves = all_moves()

fn all_moves() -> [Move; state_count] {
  var all = [move_in(free); state_count]
  for state in 0..state_count { all[state] = move_in(state) }
  all
}

fn move_in(state: Int) -> Move {
  match state {
    planner.free => Move {
      kept: processor_bits,
      chosen: cues.opening_bits,
      placed: 1,
      added: visiting,
      unusual: cues.naps | cues.updates_after_4,
      draw_count: 4,
      event_count: 1,
    }
    planner.idle => Move { added: idle, unusual: cues.naps | cues.updates_after_2, draw_count: 2 }
    _ if state < visiting => Move {
      added: free,
      unusual: cues.updates_after_1,
      draw_count: 1,
      event_count: 1,
    }
    else => {
      (sensor, later_count) = ((state - visiting) / longest_read, state % longest_read)
      (shift, place) = (band_shifts[sensor], measurements_shift + nibble_size * later_count)
      Move {
        chosen: u64(cues.band_count - 1) << shift,
        placed: u64(1) << (place - shift),
        added: (u64(noted_bit) << place) + u64(if later_count == 0 { ending } else { state - 1 }),
        unusual: cues.updates_after_2,
        draw_count: 2,
      }
    }
  }
}

// A list of events that keeps its room when it's emptied, since a step writes one before it knows
// whether it counts.
pub type Script { room: List<Event> = [], size: Size = 0 } where size <= room.size

pub fn Script.new() -> Script { Script {} }
pub fn Script.events(self) -> [Event] { @room[..@size] }

pub type Planner {
  pub readonly options: ProofOnly<Options>,
  handlers: List<Event>,
  // The scheduler's choices. Those from `next_pick` on are still to come.
  scheduler: Draws,
  picks: List<u32>,
  next_pick: Size = block_size,
  next_cue: Size = cues.first_cue,
  pub readonly steps_left: Size,
}

pub fn Planner.new(options: Options) -> Planner {
  require options.processors <= most_processors
  proved require options.steps_per_update <= u32.max_value()
  claim result.options == options and result.steps_left == options.steps
  claim result.is_on_track(Place { origin: random.new(options.seed), count: -cues.first_cue })

  Planner {
    options: proof_only(options),
    handlers: List.filled_by(
      options.processors,
      processor => (u64(processor) << processor_shift) + free,
    ),
    scheduler: Draws.new(random.stream(options.seed, 1)),
    picks: List.filled(block_size, 0),
    steps_left: options.steps,
  }
}

// A step takes at most four draws for its handler and the grower's choice, and two for an update.
const most_draws = 6

// Steps are planned this many at a time, which limits the room that a script has to spare.
const most_steps = 1024

// Replaces the script with the events of as many steps as a run of cues has draws for. Returns
// false if one of the scheduler's draws couldn't be shortened.
pub fn Planner.plan(edit self, run: [Cue], place: ProofOnly<Place>, edit script: Script) -> Bool {
  proved require @is_on_track(place) and run.size >= row_size and is_run(run, place, @pace())
  claim @options == old @options
  claim if result {
    @is_on_track(place.moved(run.size - row_size))
      and (old self).events_so_far() + script.events() == @events_so_far()
  }

  end = run.size - row_size
  var at = @next_cue
  script.size = 0
  while @steps_left > 0 and at < end {
    invariant @options == old @options and @has_reached(place, at)
    invariant (old self).events_so_far() + script.events() == @events_so_far()

    if @next_pick == block_size and not @pick_more() { return false }
    at += @plan_some(run[at..], proof_only(place.moved(at)), edit script)
  }

  @next_cue = max(at - end, 0)
  true
}

// Adds the events of as many steps as are sure to have their picks and cues, and returns the number
// of cues that they took.
inline fn Planner.plan_some(
  edit self,
  run: [Cue],
  place: ProofOnly<Place>,
  edit script: Script,
) -> Size {
  proved require @steps_left > 0 and @has_reached(place, 0) and is_run(run, place, @pace())
  claim @options == old @options and @has_reached(place, result) and result <= run.size
  claim every before: List<Event> {
    if before + (old script).events() == (old self).events_so_far() {
      before + script.events() == @events_so_far()
    }
  }

  count = min(min(@steps_left, most_steps), min(block_size - @next_pick, run.size / most_draws))
  script.room.grow_to(script.size + 2 * count, 0)
  picks = @picks[@next_pick..@next_pick + count]
  course: ProofOnly<Course> =
    proof_only(Course { options: @options, first_step: @steps_taken(), place })
  used = take_steps(picks, run, edit @handlers, edit script.room[script.size..], course)
  @next_pick += count
  @steps_left -= count
  script.size += used.events
  used.draws
}

// The events after the last step, when each handler in turn ends its read and goes idle.
pub fn Planner.closing_events(self) -> List<Event> {
  claim every place: Place {
    if @is_on_track(place) {
      result == track.closing(track_after(@options, @steps_taken()).handlers, @options.processors)
    }
  }

  var events = List<Event>()
  for processor, handler in @handlers {
    invariant events == track.closing(@handlers, processor)

    (state, rest) = (handler & state_bits, handler & ~u64(state_bits))
    if state != free and state != idle { events.push(rest | free | unticked) }
    events.push(rest | idle | unticked)
  }

  events
}

fn Planner.pick_more(edit self) -> Bool {
  proved require @has_picks() and @next_pick == block_size
  claim if result { @has_picks() }

  processor_count = u32(@handlers.size)
  if not @scheduler.fill(edit @picks, [processor_count]) { return false }
  proof draws_are_picks(@picks, random.stream(@options.seed, 1), processor_count, @steps_taken())
  scale_all(edit @picks, processor_count)
  @next_pick = 0
  true
}

simd fn scale_all(edit picks: [u32], bound: u32) {
  claim every i in 0..picks.size { picks[i] == draws.scale((old picks)[i], bound) }

  for edit draw in picks { draw = draws.scale(draw, bound) }
}

// How many picks, cues and events some steps have used.
type Progress { steps: Size = 0, draws: Size = 0, events: Size = 0 }
  where draws <= most_draws * steps and events <= 2 * steps

// Takes a step for each pick.
fn take_steps(
  picks: [u32],
  run: [Cue],
  edit handlers: [Event],
  edit events: [Event],
  course: ProofOnly<Course>,
) -> Progress {
  require run.size >= most_draws * picks.size, events.size >= 2 * picks.size
  proved require course.has_inputs(picks, run) and course.has_reached(handlers, [], 0, 0)
  claim result.steps == picks.size
  claim course.has_reached(handlers, events[..result.events], picks.size, result.draws)

  var used = Progress {}
  loop {
    used = take_usual_steps(picks, run, edit handlers, edit events, used, course)
    if used.steps == picks.size { return used }
    proof step_follows_track(
      course,
      picks,
      run,
      handlers,
      events[..used.events],
      used.steps,
      used.draws,
    )
    edit handler = handlers[picks[used.steps]]
    (draw_count, event_count) = take_unusual_step(
      edit handler,
      run,
      used.draws,
      edit events[used.events..used.events + 2],
      course,
    )
    used = Progress {
      steps: used.steps + 1,
      draws: used.draws + draw_count,
      events: used.events + event_count,
    }
  }
}

// Stops short of the first unusual step. A `simd fn` isn't inlined in ordinary code, so this loop
// has the registers to itself.
simd fn take_usual_steps(
  picks: [u32],
  run: [Cue],
  edit handlers: [Event],
  edit events: [Event],
  used: Progress,
  course: ProofOnly<Course>,
) -> Progress {
  require run.size >= most_draws * picks.size,
    events.size >= 2 * picks.size,
    used.steps <= picks.size
  proved require course.has_inputs(picks, run)
  proved require course.has_reached(handlers, events[..used.events], used.steps, used.draws)
  claim result.steps <= picks.size
  claim course.has_reached(handlers, events[..result.events], result.steps, result.draws)

  var at = Int(used.draws), count = Int(used.events)
  for i in used.steps..picks.size {
    // This is why neither the cues nor the events can run out, so the loop needn't check them.
    invariant 0 <= at <= most_draws * i and 0 <= count <= 2 * i

    // Each pass takes one step along the track.
    invariant course.has_reached(handlers, events[..count], i, at)

    proof step_follows_track(course, picks, run, handlers, events[..count], i, at)
    edit handler = handlers[picks[i]]
    (move, cue) = (moves[handler & state_bits], u64(run[at]))
    if (cue & move.unusual) != 0 { return Progress { steps: i, draws: at, events: count } }
    proof usual_move_is_a_turn(course, run, handler, at)
    handler = move.applied(handler, cue)
    events[count] = handler
    at += move.draw_count
    count += move.event_count
  }

  Progress { steps: picks.size, draws: at, events: count }
}

// A step in which the handler wakes or goes idle, or the grower replaces a table, or both.
fn take_unusual_step(
  edit handler: Event,
  run: [Cue],
  at: Size,
  edit events: [Event],
  course: ProofOnly<Course>,
) -> (Int, Int) {
  require at + most_draws <= run.size, events.size == 2
  claim 1 <= result.0 <= most_draws and 0 <= result.1 <= 2
  proved require course.has_cues(run)
  spec turn = course.turn(old handler, at)
  claim handler == turn.handler
    and events[..result.1] == turn.events
    and course.place.rng(at + result.0) == turn.rng

  proof {
    cues_from(course, run, at)
    move_is_a_handler_turn(handler, run[at], course.place.rng(at), course.pace())
    stream.skips_add_up(
      course.place.origin,
      course.place.count + at,
      moves[handler & state_bits].draw_count - 1,
    )
  }

  (move, cue, processor) = (moves[handler & state_bits], u64(run[at]), handler & processor_bits)
  var draw_count = move.draw_count, event_count = move.event_count
  if (cue & move.unusual & cues.naps) == 0 {
    handler = move.applied(handler, cue)
    events[0] = handler
  } else {
    is_waking = (handler & state_bits) == idle
    handler = processor | if is_waking { free } else { idle }
    events[0] = processor | if is_waking { waking } else { idle }
    (draw_count, event_count) = (2, 1)
  }

  // The last draw so far was the grower's. The sensor is the next, which a cue has in its opening.
  choice = run[at + draw_count - 1]
  if (choice & cues.updates_after_1) == 0 { return (draw_count, event_count) }
  (sensor, stage) = (cues.opening_sensor(choice), run[at + draw_count + 1] >> cues.stage_shift)
  events[0] |= unticked
  events[event_count] = processor | u64(updating + recipe_number(sensor, stage))
  (draw_count + 2, event_count + 1)
}

// The claims above are written in terms of these definitions, which are never compiled.

pub spec fn Planner.steps_taken(self) -> Int { @options.steps - @steps_left }

// The planner has got where the track has, and its next run of cues has to start at this place.
pub spec fn Planner.is_on_track(self, place: Place) -> Bool { @has_reached(place, @next_cue) }

pub spec fn Planner.events_so_far(self) -> [Event] {
  if @options.processors > most_processors { return [] }
  track_after(@options, @steps_taken()).events
}
