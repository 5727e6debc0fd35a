@import "stet/look";

@palette { color: #f2a51a; gray: warm }

html, body { margin: 0; height: 100%; overflow: hidden; }
canvas { position: fixed; inset: 0; width: 100%; height: 100%; touch-action: none; }
.no-gpu { position: fixed; top: 45%; left: 50%; translate: -50%; }
.toolbar { position: fixed; bottom: 0.75rem; left: 50%; translate: -50%; }
