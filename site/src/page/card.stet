// The frame for whatever the viewer is looking at closely.
import icons
import ./toolbar { IconButton }

pub view Card(title: Str, children: view(), ...aside) {
  <aside class="closeup panel" aria-label={title} ...>
    <header>
      <h2>{title}</h2>
      <IconButton label="Close" icon={icons.x} does={:look_away}/>
    </header>
    children()
  </aside>
}
