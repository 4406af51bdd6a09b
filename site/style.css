@import "stet/look";

@palette { color: #6ea8ff; gray: cool }

/* On a screen, the page is always dark, as the night sky is. */
html, body { background: var(--night) }

main.dark {
  --background: var(--night);
  --card: var(--panel);
  --border: var(--edge);
  --secondary: #1a2440;
  --muted: #1a2440;
  --accent: #223055;
}

:root {
  --night: #070b16;
  --panel: #0e1526;
  --edge: #1f2a44;
  --dim: #8b98b5;
  --soft: #b7c2da;
  --starlight: #e4ecff;
  --implied: #ffe08a;
  --mean: #bda2ff;
  --eccentric: #7fe0d0;
  --site: #7dffa8;
  --alarm: #ff6b6b;
  --mono: ui-monospace, "SF Mono", "Cascadia Mono", Menlo, "DejaVu Sans Mono", monospace;

  /* On a touch screen, nothing that keeps a swipe for itself is taller than this, so the page can still be scrolled. */
  --tallest-for-touch: 70svh;
}

.tone-inclination { --tone: #ffb454 }
.tone-node { --tone: #5fd4f4 }
.tone-eccentricity { --tone: #b9e769 }
.tone-perigee { --tone: #ff8fc7 }
.tone-anomaly { --tone: var(--mean) }
.tone-motion { --tone: #5fe3b3 }
.tone-epoch { --tone: #8fb6ff }
.tone-plain { --tone: #aab5cd }

main { max-width: 1320px; margin-inline: auto; padding: 20px clamp(10px, 2vw, 28px) 40px; display: grid; grid-template-columns: minmax(0, 1fr); gap: 14px }

.masthead { display: grid; grid-template-columns: minmax(0, 1fr) minmax(0, 680px); gap: 14px 40px; align-items: center }
h1 { font-size: clamp(1.7rem, 3vw, 2.4rem); letter-spacing: -0.02em }
.masthead em { font-style: normal; color: var(--implied) }
.masthead p { max-width: 31rem; margin-top: 6px; font-size: 1rem; color: var(--dim) }

.panel { background: var(--panel); border: 1px solid var(--edge); border-radius: 14px; padding: 16px 22px; min-width: 0 }
p.alert { margin: 0 }
.rulers { container-type: inline-size; display: grid; gap: 12px }
.stage { display: grid; grid-template-columns: minmax(0, 1fr) clamp(360px, 33%, 420px); gap: 14px }
.beside { display: grid; grid-template-rows: 1fr auto; gap: 14px }
.figures { display: grid; grid-template-columns: 1fr 1fr; gap: 10px 16px; margin: 0 }

@media (max-width: 1000px) {
  .masthead, .stage { grid-template-columns: minmax(0, 1fr) }
}

/* Stet's look prints its text dark, and backgrounds may be left off. So on paper every color is a dark one on white. */
@media print {
  :root {
    --night: white;
    --panel: white;
    --edge: #c3cad9;
    --dim: #47526b;
    --soft: #2c3650;
    --starlight: #15203a;
    --implied: #735600;
    --mean: #5b35b8;
    --eccentric: #00665a;
    --site: #00602a;
    --alarm: #b01616;
  }

  main.dark { --primary: #1a55b0; --primary-foreground: var(--primary); --secondary: #edf0f6; --muted: #edf0f6; --accent: #e1e7f3 }
  button.primary { background: var(--secondary) }
  :disabled { opacity: 1 }

  .tone-inclination { --tone: #874600 }
  .tone-node { --tone: #005d7a }
  .tone-eccentricity { --tone: #3f6000 }
  .tone-perigee { --tone: #a01a5f }
  .tone-motion { --tone: #006443 }
  .tone-epoch { --tone: #234fa8 }
  .tone-plain { --tone: #47526b }

  p.alert { border: 1.5px solid var(--alarm) }

  /* Chromium overprints a grid's next row when part of one is pushed to another sheet. */
  main, .stage, .beside { display: block; padding-block: 0 }
  .masthead, .panel:not(.whereabouts), main > p.alert { margin-bottom: 14px }
  .panel:not(.sky), p.alert { break-inside: avoid }
}
