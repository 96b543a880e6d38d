// The ranked list of partners, and a field for one that isn't in the vocabulary.
import ../card/drawing
import ../rules/design { Design }
import ../rules/ranking { Suggestion, grade }
import ../rules/words { spell }
import ./art { Specimen }
import ./sight
import ./studio
import ./wording

const page_size = 12

pub view Partners() {
  <section class="partners" aria-labelledby="partners-title">
    <h2 id="partners-title"><span class="step" aria-hidden="true">"2"</span>"Try a partner"</h2>
    <p class="summary">
      "{studio.suggestions.size.with_commas()} words are as long as “{spell(studio.word)}”. "
      "They're ranked by the strain on their worst letter pair, from 0 to 100. "
      if grade(studio.suggestions[0].worst) is :tangled {
        <strong>"Even the best has a tangled pair, so a shorter word may suit you better."</strong>
      }
    </p>
    <Ranking key={spell(studio.word)}/>
    <OwnPartner key={spell(studio.word)}/>
  </section>
}

view Ranking() {
  var limit = page_size
  live shown = studio.suggestions[..min(@limit, studio.suggestions.size)].list()

  <div class="ranking" tabindex="-1">
    <ol>
      for suggestion in @shown key spell(suggestion.partner) {
        <li><Choice suggestion={suggestion}/></li>
      }
    </ol>
    if @limit < studio.suggestions.size {
      <button class="ghost more" on.click={@limit += page_size}>"Show more"</button>
    }
  </div>
}

view Choice(suggestion: Suggestion) {
  live name = spell(suggestion.partner)
  live untuned = Design.of(studio.word, suggestion.partner)
  live pen = studio.card.style.pen

  design = @untuned else return
  position = suggestion.strains.find(suggestion.worst) else return
  worst = design.pairs()[position]

  <button
    class="plain choice"
    aria-label={@name}
    aria-describedby="worst-{@name}"
    aria-pressed={suggestion.partner == studio.partner}
    on.click={_ = studio.try_partner(suggestion.partner)}
  >
    <Specimen strokes={drawing.letter_strokes(design)} pen={@pen} is_turned={true}/>
    <span class="name">{@name}</span>
    <span class="bars" aria-hidden="true">
      // The bars follow the partner's letters, so they run against the order of the word's.
      for i, strain in suggestion.strains.reversed() key i {
        <span class="bar {grade(strain).name}" style.height="{strain}%"></span>
      }
    </span>
    <span id="worst-{@name}" class="worst {grade(suggestion.worst).name}">
      "worst {worst.upright.name}/{worst.turned.name} "
      <b>"{suggestion.worst}"</b>
    </span>
  </button>
}

view OwnPartner() {
  var text = ""
  var problem = ""

  action refuse(reason: Text) {
    restart if running

    @problem = reason
    await next_draw()
    sight.bring_into_sight("#own-form")
  }

  fn submit() {
    own = words.parse(@text) catch mistake {
      refuse(wording.why_not_a_word(mistake))
      return
    }

    @problem = ""
    if not studio.try_partner(own) { refuse(wording.partner_of_wrong_length(own, studio.word)) }
  }

  fn try_itself() {
    @text = spell(studio.word)
    submit()
  }

  <form id="own-form" on.submit={submit()}>
    <label for="own-partner">"Or a partner of your own, such as a name"</label>
    <div class="own">
      <input
        id="own-partner"
        value={edit @text}
        on.input={@problem = ""}
        placeholder="{studio.word.size} letters"
        aria-describedby="own-problem"
        autocomplete="off"
        autocapitalize="none"
        spellcheck="false"
      />
      <button>"Try it"</button>
      <button type="button" data-tip="Pair the word with itself" on.click={try_itself()}>
        "Itself"
      </button>
    </div>
    <p id="own-problem" class="problem" role="status">{@problem}</p>
  </form>
}
