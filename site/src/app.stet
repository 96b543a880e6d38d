// A toy for making ambigrams: lettering that reads as another word when it's turned upside down.
import widgets/toasts
import widgets/tooltips
import ./page/bench { Bench }
import ./page/finish { Finish }
import ./page/partners { Partners }
import ./page/shelf { Shelf }
import ./page/stage { Stage }
import ./page/word_field { WordField }

view Page() {
  <main>
    <header id="masthead" class="masthead">
      <h1>"Words That Turn " <span>"Over"</span></h1>
      <p>"Find the word that yours becomes upside down, and letter a card that says both."</p>
    </header>
    <div class="hunt">
      <WordField/>
      <Partners/>
    </div>
    <div class="workshop">
      <Stage/>
      <Bench/>
      <Finish/>
      <Shelf/>
    </div>
    <toasts.ToastList/>
    <tooltips.Tooltips/>
  </main>
}
