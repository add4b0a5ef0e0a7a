@import "stet/look";

@palette { color: #ffc857; gray: cool }

:root {
  --night: #0a0b1e;
  --panel: #ffffff09;
  --edge: #ffffff1a;
  --brass: #ffd98a;
  --radius: 0.6rem;
  --font-heading: "Iowan Old Style", "Palatino Linotype", Palatino, Georgia, serif;
}

/* The page is always dark, and its controls are tinted like the night sky. */
.page {
  --background: var(--night);
  --card: #161734;
  --popover: #161734;
  --muted: #24264a;
  --secondary: #2a2c55;
  --accent: #2a2c55;
  --border: #2c2e52;
  --muted-foreground: #a9add0;
}

body { background: radial-gradient(60rem 45rem at 28% 24rem, #1b1a4a, transparent) no-repeat, var(--night) }

/* These colors mean the same on the spiral, on the chart and in the table. */
.pace-grows { --pace: #ffc857 }
.pace-faster { --pace: #ff6b81 }
.pace-slower { --pace: #a5e06b }
.pace-level { --pace: #c9b8ff }
.pace-shrinks { --pace: #4db5ff }
.voice-0 { --voice: #fff3d6 }
.voice-1 { --voice: #4ff0d0 }

.page { display: grid; grid-template-columns: minmax(0, 1fr); gap: 1rem; max-width: 90rem; margin: 0 auto; padding: 1.25rem 2rem 4rem; background: none }

.masthead { display: flex; flex-wrap: wrap; align-items: center; justify-content: space-between; gap: 0.75rem }
.masthead h1 { font-size: clamp(1.8rem, 4vw, 2.4rem); font-weight: 500; color: #fff3d6; text-shadow: 0 0 1.5rem #ffc85766 }

.instrument {
  display: grid;
  grid-template: "stage choices" auto "stage controls" 1fr / minmax(0, 1.15fr) minmax(0, 1fr);
  gap: 0.75rem 2rem;
  min-height: clamp(34rem, 100dvh - 8.5rem, 56rem);
}

.choices, .controls { display: flex; flex-direction: column; gap: 0.75rem }
.choices { grid-area: choices }
.controls { grid-area: controls }
.readouts { display: grid; grid-template-columns: repeat(auto-fit, minmax(10rem, 1fr)); gap: 0.75rem }
.stage { grid-area: stage; display: flex; gap: 1rem }

@media (max-width: 56rem) {
  .page { padding-inline: 1rem }
  .instrument { grid-template: "choices" auto "stage" min(32rem, 110vw) "controls" auto / minmax(0, 1fr); min-height: 0 }
  .stage { --rung-size: 19px; gap: 0.5rem }
}

.page > section { margin-top: 1.5rem }
h2 { font-family: var(--font-heading); font-size: 1.7rem; font-weight: 500 }

/* A table's rows are gray unless they're told otherwise. */
section tr { --row-background: transparent }
section tr:has(td):hover { --row-background: var(--card) }
section tr:has(.hear[aria-current="true"]) { --row-background: #24264a }

/* A table's box overhangs the page, and a lit row fills it. This one has that room inside its rows. */
section .stretches { margin-inline: 0; padding-inline: 0 }
.stretches tr { padding-inline: 0.75rem }
.stretches :is(th, td):first-child { padding-inline-start: 0.3rem }
.stretches :is(th, td):last-child { padding-inline-end: 0.3rem }
