// The picture beside the checklist. It follows the ticks, and can be played ahead of them.
import icons { Icon }
import ../drawing/scene { Scene }
import ../repair/instructions { instruction_at }
import ../state
import ./parts { Sentence }
import ./row_map { Legend, RowMap }

const time_per_step = 1100ms

pub view Rehearsal() {
  // How many steps the picture takes as done, while it isn't following the ticks.
  var previewed: Size? = none
  var is_playing = false
  live position = Size(min(@previewed else state.steps_done, state.step_count))

  fn go_to(step: Int) {
    @is_playing = false
    @previewed = Size.of(step)
  }

  fn follow_ticks() {
    @is_playing = false
    @previewed = none
  }

  fn play_or_pause() {
    if @position == state.step_count { @previewed = 0 }
    @is_playing = not @is_playing
  }

  task notice_ticks {
    restart on state.steps_done, state.checklist.skipped.size

    follow_ticks()
  }

  task play {
    run while @is_playing

    while @position < state.step_count {
      await sleep(time_per_step)
      @previewed = @position + 1
    }

    @is_playing = false
  }

  <RowMap scene={Scene.partway(state.checklist.work, @position, state.repairs + state.undecided)}>
    if state.step_count > 0 {
      <Caption position={@position}/>
      <div class="controls">
        <button class="primary" on.click={play_or_pause()}>
          if @is_playing {
            <Icon name={icons.pause}/>"Pause"
          } else {
            <Icon name={icons.play}/>"Rehearse"
          }
        </button>
        <input
          type="range"
          aria-label="Steps shown as done"
          min="0"
          max={state.step_count}
          value={Int(@position)}
          on.input={go_to(value)}
        />
        <button disabled={@position == state.steps_done} on.click={follow_ticks()}>
          "Back to now"
        </button>
      </div>
    }
    <Legend/>
  </RowMap>
}

view Caption(position: Size) {
  <p class="caption">
    <span class="when">
      if position == state.steps_done { "Now" } else { "Rehearsal" }
    </span>
    if position < state.step_count {
      <span class="what">
        "Next is step {position + 1}: "
        <Sentence text={instruction_at(state.surveyed.plan, state.checklist, position).command}/>
      </span>
    } else {
      <span class="what">"The checklist is finished"</span>
    }
  </p>
}
