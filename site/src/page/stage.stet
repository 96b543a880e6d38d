// The table that the card lies on. The view from across it is a <use> of the very same elements.
import icons { Icon }
import ../rules/words { spell }
import ./art { CardArt }
import ./studio
import ./turntable

const room_to_turn = 490.0

pub view Stage() {
  live is_turned = turntable.motion.is_turned()
  live near_word = spell(if @is_turned { studio.partner } else { studio.word })
  live far_word = spell(if @is_turned { studio.word } else { studio.partner })

  <section class="stage" aria-label="Your card">
    <figure class="near">
      <TurningCard/>
      <figcaption>"This way up, it reads " <b>{@near_word}</b></figcaption>
    </figure>
    <figure class="far">
      <svg viewBox="-370 -240 740 480" role="img" aria-label="The same card, turned over">
        <use href="#card" transform="rotate(180)"/>
      </svg>
      <figcaption>"Turned over, it reads " <b>{@far_word}</b></figcaption>
    </figure>
    <div class="controls">
      <button on.click={turntable.turn_over()}><Icon name={icons.rotate_cw}/>"Turn it over"</button>
      <button
        on.click={
          if turntable.is_spinning { turntable.stop_spinning() } else { turntable.start_spinning() }
        }
      >
        if turntable.is_spinning {
          <Icon name={icons.pause}/>
          "Stop"
        } else {
          <Icon name={icons.play}/>
          "Spin"
        }
      </button>
    </div>
  </section>
}

view TurningCard() {
  live angle = turntable.motion.angle.floor_mod(360.0).round_to(2)
  live scale = turntable.motion.scale_to_fit(room_to_turn).round_to(3)

  <svg
    viewBox="-370 -240 740 480"
    role="img"
    aria-label="The card"
    on.pointerdown={turntable.grab(event)}
    on.pointermove={turntable.drag(event)}
    on.pointerup={turntable.release(event)}
    on.pointercancel={turntable.cancel(event)}
  >
    <g id="card" transform="rotate({@angle}) scale({@scale})">
      <CardArt drawing={studio.drawing}/>
    </g>
  </svg>
}
