// The bench has a tile for each shape, which shows both of its readings and lets them be tuned.
import ../card/style { Pen }
import ../rules/design { Lean, Pair, Tuning, WayIndex, ways_per_pair }
import ../rules/ranking { Grade, grade }
import ../rules/words { Letter }
import ../shapes/geometry { Stroke }
import ../shapes/reader { Reading }
import ../shapes/ways
import ./art { Specimen }
import ./lean_slider { LeanSlider }
import ./studio

pub view Bench() {
  live current = studio.card.design

  <section class="bench" aria-labelledby="bench-title">
    <header>
      <h2 id="bench-title"><span class="step" aria-hidden="true">"3"</span>"Tune each shape"</h2>
      <p>"Slide it toward the letter that needs help, or draw it another way."</p>
      <div class="buttons">
        <button class="balance small" on.click={studio.balance_sliders()}>"Balance"</button>
        <button
          class="ghost small"
          disabled={not studio.has_earlier_tuning}
          on.click={studio.bring_back_tuning()}
        >
          "Earlier tuning"
        </button>
        <button class="ghost small" disabled={not @current.is_tuned()} on.click={studio.reset()}>
          "Reset shapes"
        </button>
      </div>
    </header>
    <ol>
      for position, pair in @current.pairs() key position {
        <Tile
          number={position + 1}
          pair={pair}
          tuning={@current.tunings[position]}
          pen={studio.card.style.pen}
          on.lean={studio.set_lean(position, value)}
          on.way={studio.set_way(position, value)}
        />
      }
    </ol>
  </section>
}

view Tile(number: Int, pair: Pair, tuning: Tuning, pen: Pen, on.lean: Lean, on.way: WayIndex) {
  live shape = ways.shape(pair, tuning)
  live strain = ways.strain(pair, tuning.way)
  live readings = reader.read_both_ways(pair, @shape)

  <li class="tile {grade(@strain).name}">
    <div class="heading">
      <span class="letters">"{pair.upright.name}/{pair.turned.name}"</span>
      <span class="strain">"{grade(@strain).name} " <b>"{@strain}"</b></span>
    </div>
    <div class="readings">
      <Side
        intended={pair.upright}
        reading={@readings.upright}
        strokes={@shape}
        pen={pen}
        is_turned={false}
      />
      <Side
        intended={pair.turned}
        reading={@readings.turned}
        strokes={@shape}
        pen={pen}
        is_turned={true}
      />
    </div>
    if ways.has_slider(pair, tuning.way) {
      <LeanSlider number={number} pair={pair} lean={tuning.lean} on.slide={on.lean(value)}/>
    } else {
      <p class="perfect">"A perfect match already"</p>
    }
    <WayChoices number={number} pair={pair} chosen={tuning.way} pen={pen} on.pick={on.way(value)}/>
  </li>
}

// One reading of a shape, with the toy's opinion of how clear it is.
view Side(intended: Letter, reading: Reading, strokes: [Stroke], pen: Pen, is_turned: Bool) {
  live length = reading.meter_length()
  live clarity = clarity_of(@length)

  <div class="side {@clarity.colored_as.name}" class.misread={reading.is_misread()}>
    <Specimen strokes={strokes} pen={pen} is_turned={is_turned}/>
    <span class="clarity" aria-hidden="true"><span style.width="{@length}%"></span></span>
    <span class="verdict">
      if reading.mistaken_for is some(rival) {
        "looks like {rival.name}"
      } else {
        "{@clarity.name} {intended.name}"
      }
    </span>
  </div>
}

// What a meter says. It borrows a strain's colors, so that green is good all over the page.
table Clarity | colored_as: Grade {
  clear       | :natural
  fair        | :easy
  weak        | :strained
  barely      | :tangled
}

// This goes by the length that's drawn, so two meters that look the same say the same.
table clarity_of(meter_length: Int) -> Clarity {
  80..    => :clear
  55..=79 => :fair
  36..=54 => :weak
  else    => :barely
}

view WayChoices(number: Int, pair: Pair, chosen: WayIndex, pen: Pen, on.pick: WayIndex) {
  <div class="ways" role="group" aria-label="Ways to draw shape {number}">
    for way in 0..ways_per_pair {
      <button
        class="plain"
        aria-label="Draw shape {number} in way {way + 1}"
        data-tip="Way {way + 1}, with a strain of {ways.strain(pair, way)}"
        aria-pressed={way == chosen}
        on.click={on.pick(way)}
      >
        <Specimen strokes={ways.shape(pair, Tuning { way })} pen={pen}/>
      </button>
    }
  </div>
}
