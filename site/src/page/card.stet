// The frame for whatever the viewer is looking at closely.
import browser
import icons
import ./panels
import ./toolbar { IconButton }

pub view Card(title: Str, children: view(), ...aside) {
  <aside class="closeup panel" aria-label={title} on.mount={panels.set_card(element)} ...>
    <header>
      <h2>{title}</h2>
      <IconButton label="Close" icon={icons.x} does={:look_away}/>
    </header>
    children()
  </aside>
}
