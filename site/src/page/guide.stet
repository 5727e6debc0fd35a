// How to read the picture, and some things to try.
import widgets/dialog
import widgets/shortcuts
import ../life/records { Caller }
import ./commands

table Sign    | meaning: Str {
  white_ring  | "A white ring: a guard lets in a sister or a lost neighbor."
  white_cross | "A white cross: a guard throws out a robber or a lost neighbor."
  pink_ring   | "A large pink ring: a guard lets in a robber."
  gold_cross  | "A large gold cross: a guard throws out her own sister."
  arrowhead   | "A pink arrowhead: a robber slips in unjudged. Other bees slip in with no mark."
  unguarded   | "An amber frame, over an amber ring: an open gap with no guard. Hunger costs guards."
  closed      | "Pale boards: a closed gap. Its guard waits beside the door."
  glow        | "A red glow: the guards are on alert."
  feeder      | "A jar: the hive's feeder, with the syrup that's left in it."
}

pub view Guide(on.close) {
  <dialog.Dialog class="guide" aria-label="Field guide" on.close={on.close()}>
    // Otherwise the focus would go to Done, and a long guide would open at its end.
    <h2 tabindex="-1" autofocus>"Field guide"</h2>
    <p>
      "A bee's bands are the scents that she wears, and the bands over a door are that family's "
      "smell. A guard compares the two. She's more patient with a bee who brings food, and less "
      "so after a theft, when the flag climbs its pole. Robbers come empty-handed, so cargo counts "
      "for more with alarmed guards, though an alarm never makes it easier to get in. A guard "
      "can't see what you can:"
    </p>
    <ul class="marks">
      <li><Swatch caller={:robber}/>"Bees that glow pink are robbers."</li>
      <li><Swatch caller={:neighbor}/>"Bees that glow teal are lost, and mean no harm."</li>
    </ul>
    <h3>"At a door"</h3>
    <ul class="marks signs">
      for sign in Sign.all {
        <li><SignPicture sign={sign}/>{sign.meaning}</li>
      }
    </ul>
    <h3>"Things to try"</h3>
    <ul>
      <li>
        "Save Damson, which has two guards for four gaps. Tap it, narrow its entrance to 2 before the "
        "drought, and feed it if it runs low. Too narrow a door holds up its own foragers."
      </li>
      <li>"Wait for the drought, or bring it, and watch the crowds build up."</li>
      <li>"Plant flowers as a drought begins, and keep the peace."</li>
      <li>"Swap two combs between neighbors, and see whose robbers get in next time."</li>
      <li>"Tap a hive and put it on full alert. What does that cost it?"</li>
    </ul>
    <h3 class="wide-only">"Keys"</h3>
    <shortcuts.Sheet class="wide-only" commands={commands.all}/>
    <footer><button on.click={on.close()}>"Done"</button></footer>
  </dialog.Dialog>
}

view SignPicture(sign: Sign) {
  <svg
    viewBox="-12 -12 24 24"
    aria-hidden="true"
    fill="none"
    stroke-width="2"
    stroke-linecap="round"
  >
    match sign {
      :white_ring => <circle r="5" stroke="white"/>
      :white_cross => <path d="M-4 -4L4 4M4 -4L-4 4" stroke="white"/>
      :pink_ring => <circle r="9" stroke={Caller.robber.color}/>
      :gold_cross => <path d="M-7 -7L7 7M7 -7L-7 7" stroke={Caller.sister.color} stroke-width="4"/>
      :arrowhead => <path d="M0 -8L8 8H-8Z" fill={Caller.robber.color} stroke="white"/>
      :unguarded => {
        <rect x="-5" y="-10" width="10" height="10" rx="2" fill="black" stroke="#f5a01a"/>
        <circle cy="6.5" r="3" stroke="#f5a01a"/>
      }
      :closed => <path
        d="M-6 -6H6M-6 0H6M-6 6H6"
        stroke="#ffe2a6"
        stroke-width="5"
        stroke-linecap="square"
      />
      :glow => <rect x="-8" y="-8" width="16" height="16" rx="3" fill="#c41f2e"/>
      :feeder => {
        <rect x="-5" y="-10" width="10" height="20" rx="2" fill="#dcefff"/>
        <rect x="-4" y="-2" width="8" height="11" rx="1" fill="#f5a01a"/>
      }
    }
  </svg>
}

pub view Swatch(caller: Caller) {
  <i class="swatch" style.background-color={caller.color}></i>
}
