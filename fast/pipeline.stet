// The farm, in three stages: draws become cues, cues become events, and events are played on an
// Rcu. It gives the same report as the plain farm in farm.stet.
//
// The stages run side by side, on three cores if there are that many. In each round, a stage works
// on what the one before it made in the last round, so they share nothing that changes.

import parallel
import ../farm { Options, Report }
import ../proofs/farm_model { last_world }
import ./cues { Cue, CueMaker }
import ./planner { Event, Planner, Script }
import ./player { Player }
import ./proofs/agreement { first_playback }
import ./proofs/playback { Playback }
import ./proofs/track

// Past this, so many draws have to be made again one at a time that the plain farm is as fast.
const most_steps_per_update = 1_000_000

// Returns none if the run is one for the plain farm. A round has to be long enough to be worth the
// cores' meeting at its end, and only tests make it shorter.
pub fn simulate(options: Options, blocks_per_round: Size = 8) -> Report? {
  require blocks_per_round >= 1
  claim if result is some(report) { last_world(options).is_reported_by(report) }

  if options.processors > planner.most_processors { return none }
  if options.steps_per_update > most_steps_per_update { return none }
  var play = Player.new(options.processors)
  report = run_stages(options, blocks_per_round, edit play)
  play.close()
  report
}

// This may give up while the player has reads open, so its caller closes the player.
fn run_stages(options: Options, blocks_per_round: Size, edit play: Player) -> Report? {
  proved require blocks_per_round >= 1 and options.steps_per_update <= most_steps_per_update
  proved require play.playback == first_playback(options)
  claim if result is some(report) { last_world(options).is_reported_by(report) }

  var maker = CueMaker.new(options.seed, u32(options.steps_per_update))
  var plan = Planner.new(options)
  var run = List<Cue>.filled(cues.run_size(blocks_per_round), 0), next_run = copy run
  var script = Script.new(), next_script = Script.new()
  var place = maker.place
  if not maker.fill(edit run) { return none }
  while plan.steps_left > 0 {
    invariant plan.options == options
      and plan.is_on_track(place)
      and cues.is_run(run, place, maker.steps_per_update)
    invariant maker.is_in_step() and maker.place == place.moved(run.size - cues.row_size)
    invariant maker.steps_per_update == options.steps_per_update
    invariant run.size == next_run.size == cues.run_size(blocks_per_round)
    invariant is_behind(
      play.playback,
      script.events(),
      first_playback(options).played(plan.events_so_far()),
    )

    spec planned = plan.events_so_far()
    next_place = maker.place

    // The player has the most state, so it's the one that stays on this core.
    (_, (is_planned, is_made)) = parallel.both_complete(
      () => play.play(script.events()),
      () => parallel.both_complete(
        () => plan.plan(run, place, edit next_script),
        () => maker.fill(edit next_run),
      ),
    )

    if not is_planned or not is_made or play.is_lost { return none }
    proof {
      playback.plays_add_up(first_playback(options), planned, next_script.events())
      playback.stays_garbled(first_playback(options).played(planned), next_script.events())
    }

    swap(edit run, edit next_run)
    swap(edit script, edit next_script)
    place = next_place
  }

  proof {
    agreement.runs_agree(options)
    playback.stays_garbled(
      first_playback(options).played(plan.events_so_far()),
      track.closing(track.track_after(options, options.steps).handlers, options.processors),
    )
  }

  play.play(script.events())
  play.play(plan.closing_events())
  if play.is_lost { none } else { play.finish() }
}

// The player is a script behind the planner.
spec fn is_behind(played: Playback, script: [Event], planned: Playback) -> Bool {
  planned.is_garbled or played.played(script) == planned
}
