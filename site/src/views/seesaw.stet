// A seesaw, which is tilted by dragging an end, clicking a side or moving a slider.
import ../rules/answers { Pair, Tilt, max_tilt }
import ../rules/labels
import ../rules/wording

// A drag of this much of the drawing's height moves the seesaw one notch.
const notch_height = 0.05

// A hand on the seesaw. `side` is -1 for the left end and 1 for the right.
data Grip { pointer: Int, side: Int, start_y: F64, before: Tilt?, has_moved: Bool = false }

// `draft` is none until the seesaw is touched, and till then it lies at `rest`.
pub view Seesaw(names: List<Text>, pair: Pair, rest: Tilt, edit draft: Tilt?) {
  var grip: Grip? = none
  live tilt = @draft else rest
  live reading = wording.said(names, pair.answer(@tilt))

  fn set(notches: Int) { @draft = notches.clamp(-max_tilt, max_tilt) }

  fn grab(event: PointerEvent) {
    if event.button != 0 { return }
    side = if event.x < event.width / 2.0 { -1 } else { 1 }
    @grip = Grip { pointer: event.id, side, start_y: event.client_y, before: @draft }
  }

  fn drag(event: PointerEvent) {
    held = @grip else return
    pulled = ((event.client_y - held.start_y) / (event.height * notch_height)).to_int() else 0
    if held.pointer != event.id or (pulled == 0 and not held.has_moved) { return }
    @grip = Grip { ..held, has_moved: true }
    set((held.before else rest) + pulled * held.side)
  }

  fn release(event: PointerEvent) {
    held = @grip else return
    if held.pointer != event.id { return }
    if not held.has_moved { set(@tilt + held.side) }
    @grip = none
  }

  fn abandon() {
    if @grip is some(held) { @draft = held.before }
    @grip = none
  }

  <div class="seesaw">
    <div class="ends">
      for (priority, side) in [(pair.left, -1), (pair.right, 1)] key side {
        <button
          type="button"
          class="plain tone-{priority}"
          aria-label="Tilt toward {names[priority]}"
          on.click={set(@tilt + side)}
        >
          <span style.--ems="{labels.least_room(names[priority])}">{names[priority]}</span>
        </button>
      }
    </div>
    <svg
      viewBox="0 0 640 210"
      aria-hidden="true"
      class.held={@grip is not none}
      on.pointerdown={grab(event)}
      on.pointermove={drag(event)}
      on.pointerup={release(event)}
      on.pointercancel={abandon()}
    >
      <Beam pair={pair} tilt={@tilt}/>
    </svg>
    <input
      type="range"
      id="prompt"
      aria-label="Tilt"
      aria-valuetext={@reading}
      min={-max_tilt}
      max={max_tilt}
      value={@tilt}
      on.input={set(value)}
    />
    <div class="ticks" aria-hidden="true">
      for notch in -max_tilt..=max_tilt {
        <span class.current={notch == @tilt}>
          if notch == 0 { "=" } else { "{notch.abs() + 1}" }
        </span>
      }
    </div>
    <p class="reading" class.muted={@draft is none} aria-live="polite">
      if @draft is none { "Push down the side that matters more" } else { {@reading} }
    </p>
  </div>
}

// A seesaw that's only there to be looked at.
pub view SeesawPicture(pair: Pair, tilt: Tilt) {
  <svg viewBox="0 0 640 210" aria-hidden="true"><Beam pair={pair} tilt={tilt}/></svg>
}

view Beam(pair: Pair, tilt: Tilt) {
  // The first notch is the largest, so that even a slight tilt is plain to see.
  degrees = F64(tilt.clamp(-1, 1)) * 3.0 + F64(tilt) * 1.1
  (left, right) = (max(1 - tilt, 1), max(1 + tilt, 1))

  <rect class="ground" x="20" y="196" width="600" height="4" rx="2"/>
  <path class="stand" d="M320 130 L354 194 H286 Z"/>
  <g transform="translate(320 130)">
    <g class="beam" style.rotate="{degrees}deg">
      <rect class="plank" x="-290" y="-7" width="580" height="14" rx="7"/>
      <Ball priority={pair.left} x={-220} weight={left} total={left + right}/>
      <Ball priority={pair.right} x={220} weight={right} total={left + right}/>
    </g>
    <circle class="pin" r="4"/>
  </g>
}

// A ball's area is in proportion to its weight.
view Ball(priority: Size, x: Int, weight: Int, total: Int) {
  <g transform="translate({x} -7)">
    <g class="ball tone-{priority}" style.scale="{(F64(weight) / F64(total)).sqrt()}">
      <circle cy="-66" r="66"/>
      <text y="-46">"{weight}"</text>
    </g>
  </g>
}
