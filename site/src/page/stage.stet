// The table that the card lies on. The view from across it is a <use> of the very same elements.
import icons { Icon }
import ../card/frames
import ../rules/words { spell }
import ../shapes/glance { Glance }
import ./art { CardArt }
import ./studio
import ./turntable

live design = studio.card.design
live at_a_glance = Glance.of(@design)

pub view Stage() {
  live is_turned = turntable.motion.is_turned()

  <section class="stage" aria-label="Your card">
    <figure class="near">
      <TurningCard/>
      <Caption opening="This way up" is_turned={@is_turned}/>
    </figure>
    <figure class="far">
      <svg viewBox={frames.stage} role="img" aria-label="The same card, turned over">
        <use href="#card" transform="rotate(180)"/>
      </svg>
      <Caption opening="Turned over" is_turned={not @is_turned}/>
    </figure>
    <div class="controls">
      <button on.click={turntable.turn_over()}><Icon name={icons.rotate_cw}/>"Turn it over"</button>
      <button
        on.click={
          if turntable.is_spinning { turntable.stop_spinning() } else { turntable.start_spinning() }
        }
      >
        if turntable.is_spinning {
          <Icon name={icons.pause}/>
          "Stop"
        } else {
          <Icon name={icons.play}/>
          "Spin"
        }
      </button>
    </div>
  </section>
}

view Caption(opening: Str, is_turned: Bool) {
  live meant = spell(if is_turned { @design.partner } else { @design.word })
  live seen = spell(if is_turned { @at_a_glance.turned } else { @at_a_glance.upright })

  <figcaption>
    if @seen == @meant {
      "{opening}, it reads "
      <b>{@meant}</b>
    } else {
      "{opening}, it's meant to read "
      <b>{@meant}</b>
      ", but may look like "
      <i>{@seen}</i>
    }
  </figcaption>
}

view TurningCard() {
  live angle = turntable.motion.angle.floor_mod(360.0).round_to(2)
  live scale = turntable.motion.scale_while_turning(frames.turning_height).round_to(3)

  <svg
    viewBox={frames.stage}
    role="img"
    aria-label="The card"
    on.pointerdown={turntable.grab(event)}
    on.pointermove={turntable.drag(event)}
    on.pointerup={turntable.release(event)}
    on.pointercancel={turntable.cancel(event)}
  >
    <g id="card" transform="rotate({@angle}) scale({@scale})">
      <g id="front"><CardArt drawing={studio.drawing}/></g>
    </g>
  </svg>
}
