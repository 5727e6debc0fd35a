// How to read the picture, and some things to try.
import widgets/dialog
import widgets/shortcuts
import ../life/records { Caller }
import ./commands

pub view Guide(on.close) {
  <dialog.Dialog class="guide" aria-label="Field guide" on.close={on.close()}>
    <h2>"Field guide"</h2>
    <p>
      "A bee's bands are the scents that she wears, and the bands over a door are that family's "
      "smell. A guard compares the two. She's more patient with a bee who brings nectar, and less "
      "so after a theft, when the flag climbs its pole. She can't see what you can:"
    </p>
    <ul class="marks">
      <li>
        <Swatch caller={:robber}/>
        "Bees that glow pink are robbers, and a pink ring is one getting in."
      </li>
      <li><Swatch caller={:neighbor}/>"Bees that glow teal are lost, and mean no harm."</li>
      <li><Swatch caller={:sister}/>"A large gold cross is a sister refused at her own door."</li>
    </ul>
    <h3>"Things to try"</h3>
    <ul>
      <li>"Wait for the drought, or bring it, and watch the crowds build up."</li>
      <li>"Plant flowers as a drought begins, and keep the peace."</li>
      <li>"Swap two combs between neighbors, and see whose robbers get in next time."</li>
      <li>"Tap a hive and put it on full alert. What does that cost it?"</li>
    </ul>
    <h3 class="wide-only">"Keys"</h3>
    <shortcuts.Sheet class="wide-only" commands={commands.all}/>
    <footer><button on.click={on.close()}>"Done"</button></footer>
  </dialog.Dialog>
}

pub view Swatch(caller: Caller) {
  <i class="swatch" style.background-color={caller.color}></i>
}
