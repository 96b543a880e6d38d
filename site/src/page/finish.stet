// The choice of pen and paper, and the buttons that save the card.
import icons { Icon }
import ../card/frames
import ../card/style { Paper, Pen, Style }
import ./downloads
import ./link
import ./printing { FoldingGuide, PrintButton }
import ./save_button { SaveButton, SaveProblem }
import ./shelf { KeepButton }
import ./studio

pub view Finish() {
  <section class="finish" aria-labelledby="finish-title">
    <h2 id="finish-title"><span class="step" aria-hidden="true">"5"</span>"Finish and save"</h2>
    <div class="panel">
      // On a phone, the card itself has been scrolled out of sight by now.
      <svg class="preview" viewBox={frames.preview} aria-hidden="true"><use href="#card"/></svg>
      <Materials chosen={studio.card.style}/>
      <div>
        <SaveProblem/>
        <div class="actions">
          <SaveButton class="primary" on.click={downloads.save_png()}>
            <Icon name={icons.download}/>
            "Save PNG"
          </SaveButton>
          <SaveButton on.click={downloads.save_svg()}>"Save SVG"</SaveButton>
          <SaveButton on.click={downloads.save_spinning_svg()}>"Save spinning SVG"</SaveButton>
          <PrintButton/>
          <SaveButton on.click={link.copy_link()}><Icon name={icons.link}/>"Copy link"</SaveButton>
          <KeepButton/>
        </div>
      </div>
      <FoldingGuide/>
    </div>
  </section>
}

view Materials(chosen: Style) {
  <div class="materials">
    <div class="segmented" role="group" aria-label="Pen">
      for pen in Pen.all {
        <button
          aria-pressed={pen == chosen.pen}
          on.click={studio.set_style(Style { ..chosen, pen })}
        >
          {pen.label}
        </button>
      }
    </div>
    <div class="papers" role="group" aria-label="Paper">
      for paper in Paper.all {
        <button
          class="plain swatch"
          aria-label="{paper.label} paper"
          data-tip={paper.label}
          aria-pressed={paper == chosen.paper}
          style.background-color={paper.color}
          style.color={paper.ink}
          on.click={studio.set_style(Style { ..chosen, paper })}
        >
          <span aria-hidden="true">"a"</span>
        </button>
      }
    </div>
    <label>
      <input
        type="checkbox"
        role="switch"
        checked={chosen.has_corner_words}
        on.change={studio.set_style(Style { ..chosen, has_corner_words: checked })}
      />
      "Words in the corners"
    </label>
  </div>
}
