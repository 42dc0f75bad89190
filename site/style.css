@import "stet/look";

@palette { color: #c9372c; gray: warm }

:root {
  --radius: 14px;
  --font-sans: ui-rounded, "Trebuchet MS", system-ui, sans-serif;
  --font-heading: "Iowan Old Style", Palatino, Georgia, serif;
  --cream: #fff3dc;
  --crust: #f1e1c1;
  --ink: #43280f;
  --gold: #ffd15c;
  --cloth: #12333a;
  --warning-red: #b3141f;
  --green: #14803c;
  /* The canvas has both mints too. The first is for rgb(), so that it can be made see-through. */
  --mint-rgb: 95 242 208;
  --pale-mint: #9dffe7;
  /* This is a border-radius. */
  --dumpling-shape: 55% 55% 40% 40% / 70% 70% 40% 40%;
}

main {
  --hint-height: 44px;
  display: grid;
  grid-template: 56px minmax(0, 1fr) var(--hint-height) / minmax(0, 1fr);
  height: 100dvh;
  color: var(--cream);
  background:
    radial-gradient(ellipse at 35% 45%, #ffb35c22, transparent 55%, #0007),
    repeating-linear-gradient(45deg, #ffffff06 0 2px, transparent 2px 26px),
    repeating-linear-gradient(-45deg, #ffffff06 0 2px, transparent 2px 26px),
    var(--cloth);
}

/* A swipe that has nothing left to scroll would be the browser's Back, Forward or Reload. */
:root:has(.meal) { overscroll-behavior: none }

/* Once a browser takes a slipping thumb for a scroll, no other finger reaches the ladle. */
.meal { touch-action: pinch-zoom }

@media (height < 520px) {
  main { --hint-height: 28px; grid-template-rows: 44px minmax(0, 1fr) var(--hint-height) }
}

h2 { font-family: var(--font-heading) }

/* layout.stet chooses one of these classes, and has the same sizes. Other sheets go by them too. */
.landscape { --stage-width: 1280; --stage-height: 720 }
.panorama { --stage-width: 1920; --stage-height: 720 }
.portrait { --stage-width: 720; --stage-height: 1292 }

.tabletop {
  container-type: size;
  display: grid;
  place-items: center;
}

/* One --unit is one of the stage's own units, so that markup can be laid over the canvas. */
.stage {
  --unit: min(100cqw / var(--stage-width), 100cqh / var(--stage-height));
  position: relative;
  width: calc(var(--stage-width) * var(--unit));
  height: calc(var(--stage-height) * var(--unit));
  user-select: none;
  -webkit-user-select: none;
  -webkit-tap-highlight-color: transparent;
}

canvas {
  position: absolute;
  width: 100%;
  height: 100%;
  touch-action: none;
}

/* A finger's lifting would go unheard if it had landed on a part that's since been redrawn. */
button * { pointer-events: none }

dialog {
  --border: #e6d3ac;
  background: var(--cream);
  color: var(--ink);
}

dialog .row button:not(.primary) { background: var(--crust) }
dialog::backdrop { background: #06171bb0 }
dialog h2 { font-size: 1.9rem }
dialog tr { --row-background: var(--cream) }
dialog :is(th, td) { min-width: 0; padding-inline: 0.25rem; background: var(--cream) }
