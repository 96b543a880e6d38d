// A toy for making ambigrams: lettering that reads as another word when it's turned upside down.
import browser
import widgets/toasts
import widgets/tooltips
import ./page/bench { Bench }
import ./page/finish { Finish }
import ./page/partners { Partners }
import ./page/printing { Sheet }
import ./page/shelf { Shelf }
import ./page/sight
import ./page/stage { Stage }
import ./page/studio
import ./page/word_field { WordField }
import ./page/writing_desk { WritingDesk }

// No control saves, prints, copies or keeps a card unless the studio has given it one. The
// exception is the shelf's Undo.
claim before Files.download(_) { studio.card_to_save returned some(_) }
claim before Window.print() { studio.card_to_save returned some(_) }
claim before Clipboard.write(_) { studio.card_to_save returned some(_) }

claim before shelf.put(card, _) {
  studio.card_to_save returned some(card) or toasts.show_with_button returned true
}

view Page() {
  <main on.keyup={sight.follow_tab(event)}>
    <header id="masthead" class="masthead">
      <h1>"Words That Turn " <span>"Over"</span></h1>
      <p>"Find the word that yours becomes upside down, and letter a card that says both."</p>
    </header>
    <div class="hunt">
      <WordField/>
      <Partners/>
    </div>
    <div class="workshop">
      <Stage/>
      <Bench/>
      <WritingDesk/>
      <Finish/>
      <Shelf/>
    </div>
    <toasts.ToastList/>
    <tooltips.Tooltips/>
  </main>
  <Sheet/>
}
