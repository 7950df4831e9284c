@import "stet/look";

@palette { color: #3f7040; gray: warm }

:root {
  --font-heading: "Iowan Old Style", "Palatino Linotype", Palatino, Georgia, "Liberation Serif", serif;
  --radius: 10px;
  --backdrop: light-dark(#e9e0c9, #171a16);
  --tile: light-dark(#f4eddb, #22271f);
}

body {
  margin: 0;
  background: var(--backdrop);
}

/* The whole page takes a dropped egg, and the sheet lights up for it. */
.drop-zone {
  min-height: 100dvh;
  background: none;
  outline: none;
}

.dropping .desk::after {
  content: "Drop the egg to open it";
  position: absolute;
  inset: 0;
  display: grid;
  place-items: center;
  border: 2px dashed var(--primary-text);
  border-radius: inherit;
  background: color-mix(in srgb, var(--tile) 88%, transparent);
  color: var(--primary-text);
  font: italic 1.6rem var(--font-heading);
}

/* The sheet takes all the room that the side column and the timeline leave. */
main {
  display: grid;
  grid-template:
    "header desk" auto
    "shelf desk" minmax(0, 1fr)
    "shelf timeline" auto
    / 17.5rem minmax(0, 1fr);
  gap: 0.9rem 1.5rem;
  box-sizing: border-box;
  height: 100dvh;
  min-height: 18rem;
  padding: 1.1rem 1.25rem 1rem 1.5rem;
}

main > header {
  grid-area: header;
}

h1 {
  margin: 0.3rem 0 0.6rem;
  font: 400 2.3rem/1 var(--font-heading);
  letter-spacing: -0.01em;
}

h1 em {
  color: var(--primary-text);
}

main > header p {
  margin: 0;
  font: 1.05rem/1.35 var(--font-heading);
}

/* A visiting egg's card goes above the sheet, so that it hides none of the plant. */
.bench {
  grid-area: desk;
  display: flex;
  flex-direction: column;
  gap: 0.6rem;
}

.visit {
  display: flex;
  flex-wrap: wrap;
  align-items: center;
  gap: 0.5rem 1.25rem;
  padding: 0.6rem 0.7rem 0.6rem 1rem;
  border-radius: 6px;
  background: var(--tile);
  box-shadow: 0 0 0 1px rgb(128 120 100 / 0.35);
}

.visit > div {
  flex: 100 1 14rem;
  min-width: 0;
}

.visit h2 {
  display: flex;
  align-items: center;
  gap: 0.45rem;
  margin: 0;
  color: var(--primary-text);
  font: italic 400 1rem/1.3 var(--font-heading);
}

/* A note of many lines scrolls, so that it can't crowd the egg out. */
.note {
  max-height: min(11em, 22svh);
  margin: 0.15rem 0 0;
  overflow: hidden auto;
  overflow-wrap: anywhere;
  font: 1.2rem/1.35 var(--font-heading);
  white-space: pre-wrap;
}

.visit footer {
  display: flex;
  flex: auto;
  gap: 0.4rem;
}

.visit button {
  flex: auto;
  min-height: 2.5rem;
  background: var(--backdrop);
}

.desk {
  flex: 1;
  position: relative;
  overflow: hidden;
  border-radius: 6px;
  box-shadow: 0 0 0 1px light-dark(#3c2d0a24, #ffffff26), 0 6px 22px light-dark(#3c2d0a29, #00000066);
}

#sheet {
  position: absolute;
  inset: 0;
  width: 100%;
  height: 100%;
  cursor: crosshair;
  touch-action: none;
}

#sheet.tool-egg {
  cursor: copy;
}

#sheet.tool-eraser {
  cursor: cell;
}

#sheet.visited {
  cursor: default;
  touch-action: auto;
}

/* Only the buttons catch the pointer, so that the paper between them can be drawn on. */
.toolbar {
  position: absolute;
  inset: 0.7rem 0.7rem auto;
  display: flex;
  justify-content: space-between;
  gap: 0.5rem;
  pointer-events: none;
}

.toolbar > * {
  pointer-events: auto;
}

.toolbar .segmented {
  background: var(--backdrop);
}

.hint {
  position: absolute;
  inset: auto 1rem 0.8rem;
  margin: 0;
  font: italic 1.05rem/1.25 var(--font-heading);
  pointer-events: none;
  user-select: none;
}

.hint.alone {
  inset: 45% 2rem auto;
  font-size: 1.6rem;
  text-align: center;
  opacity: 0.75;
}

.shelf {
  grid-area: shelf;
  display: flex;
  flex-direction: column;
  gap: 1.1rem;
}

.new-sheet {
  border: 1.5px solid var(--primary-text);
  background: var(--tile);
  color: var(--primary-text);
  min-height: 2.75rem;
  font-size: 1.05rem;
}

.timeline {
  grid-area: timeline;
  display: flex;
  align-items: center;
  gap: 1rem;
}

.timeline button {
  min-width: 9.75rem;
  min-height: 2.75rem;
  font-size: 1.05rem;
}

.timeline input {
  flex: 1;
  min-width: 0;
  height: 2.75rem;
}

.stage {
  width: 9.5rem;
  margin: 0;
  font: italic 1.05rem var(--font-heading);
  font-variant-numeric: tabular-nums;
  white-space: nowrap;
}

.shelf h2 {
  margin: 0 0 0.4rem;
  font: italic 400 1rem var(--font-heading);
}

.specimens {
  display: grid;
  grid-template-columns: repeat(4, minmax(0, 1fr));
  gap: 0.4rem;
}

.specimens button {
  display: grid;
  gap: 0.1rem;
  padding: 0.3rem 0.1rem;
  border-radius: var(--radius);
  background: var(--tile);
  font-size: 0.8rem;
  text-align: center;
}

.specimens button:hover {
  background: var(--card);
}

.specimens svg {
  width: 100%;
  height: auto;
  max-height: 4rem;
  fill: none;
  stroke: var(--primary-text);
  stroke-width: 16;
  stroke-linecap: round;
}

.inks {
  display: grid;
  grid-template-columns: repeat(3, minmax(0, 1fr));
  gap: 0.4rem;
}

.inks button {
  padding: 0.55rem 0;
  border-radius: var(--radius);
  box-shadow: inset 0 0 0 1px rgb(128 120 100 / 0.35);
  font-size: 0.85rem;
  text-align: center;
}

.inks [aria-pressed="true"] {
  box-shadow: 0 0 0 2px var(--backdrop), 0 0 0 4px var(--primary-text);
}

.census {
  margin: 0 0 0.4rem;
  font-size: 0.85rem;
}

.family .row {
  --gap: 0.2rem 0.6rem;
  font-size: 0.85rem;
}

.family .row + .row {
  margin-top: 0.4rem;
}

.key {
  display: flex;
  gap: 2px;
  margin: 0;
  padding: 0;
  list-style: none;
}

.key li {
  width: 1rem;
  margin: 0;
  border-bottom: 4px solid;
  font-size: 0.75rem;
  line-height: 1.2;
  text-align: center;
}

.post {
  display: flex;
  gap: 0.4rem;
  margin-top: auto;
}

.post > button {
  flex: 1;
  min-height: 2.5rem;
  padding-inline: 0.4rem;
  background: var(--tile);
  box-shadow: 0 0 0 1px rgb(128 120 100 / 0.35);
  font-size: 0.9rem;
  white-space: nowrap;
}

.post > button:enabled:hover,
.visit button:hover {
  background: var(--card);
}

.plate-button {
  margin-top: -0.5rem;
  min-height: 2.75rem;
}

.plate-button.plain {
  display: flex;
  flex-direction: column;
  align-items: stretch;
  gap: 0;
  overflow: hidden;
  border-radius: var(--radius);
  background: var(--tile);
  box-shadow: 0 0 0 1px rgb(128 120 100 / 0.35);
}

.plate-button.plain:hover {
  background: var(--card);
}

.plate-button canvas {
  width: 100%;
  height: auto;
  min-height: 0;
  object-fit: contain;
}

.plate-button span {
  flex: none;
  display: flex;
  align-items: center;
  justify-content: center;
  gap: 0.5rem;
  height: 2.75rem;
  font-weight: 500;
}

dialog.plate-dialog {
  width: min(72rem, 100vw - 2rem);
  max-width: none;
  background: var(--backdrop);
}

/* Its height is fixed, so that the buttons stay put as the plate changes shape. */
.mount {
  display: flex;
  align-items: center;
  justify-content: center;
  height: min(100dvh - 13rem, 55vw, 36rem);
}

#plate {
  max-width: 100%;
  max-height: 100%;
  box-shadow: 0 3px 14px rgb(0 0 0 / 0.25);
}

.plate-dialog form {
  display: flex;
  flex-flow: row wrap;
  align-items: end;
  gap: 0.75rem;
  max-width: none;
  margin-top: 1rem;
}

.plate-dialog form > * {
  align-self: end;
}

.plate-dialog .title {
  flex: 1 1 14rem;
}

.plate-dialog .segmented span {
  align-self: center;
  padding: 0 0.5rem;
  font-size: 0.85rem;
}

dialog.send {
  width: min(30rem, 100vw - 2rem);
  background: var(--backdrop);
}

.send h2 {
  margin: 0 0 0.3rem;
  font: 400 1.6rem var(--font-heading);
}

.send h2 + p {
  margin: 0;
  font: italic 1.05rem/1.35 var(--font-heading);
}

.send label {
  margin-top: 1rem;
}

.send textarea {
  min-height: 5rem;
  max-height: 9rem;
  font: 1.1rem/1.35 var(--font-heading);
}

#note-room {
  margin: 0.3rem 0 0;
  font-size: 0.8rem;
  text-align: end;
}

.send footer {
  display: flex;
  flex-wrap: wrap;
  justify-content: end;
  gap: 0.5rem;
  margin-top: 1rem;
}

/* In a low window the plate's preview shrinks, then gives way, and then the side column scrolls. */
@media (min-width: 761px) {
  .shelf {
    overflow-y: auto;
    margin: -5px;
    padding: 5px;
  }

  .shelf > * {
    flex: none;
  }

  .shelf > .plate-button.plain {
    flex-shrink: 1;
  }

  @media (max-height: 780px) {
    .plate-button canvas {
      display: none;
    }
  }

  @media (max-height: 900px) {
    .shelf {
      gap: 0.85rem;
    }

    .shelf:has(#drawer) .plate-button canvas {
      display: none;
    }
  }

  @media (max-height: 480px) {
    h1 {
      font-size: 1.6rem;
    }

    main > header p,
    .visit:has(.note) h2 {
      display: none;
    }

    .visit > div {
      flex-basis: 8rem;
    }

    .note {
      font-size: 0.95rem;
    }
  }
}

@media (max-width: 860px) {
  .toolbar span {
    display: none;
  }
}

/* On a phone the sheet and its slider fill the first screen, and the side column goes below. */
@media (max-width: 760px) {
  main {
    grid-template:
      "header" auto
      "desk" max(17rem, min(100svh - 17rem, 135vw))
      "timeline" auto
      "shelf" auto
      / minmax(0, 1fr);
    gap: 0.7rem;
    height: auto;
    padding: 0.6rem 0.75rem 1.5rem;
  }

  h1 {
    margin-bottom: 0.3rem;
    font-size: 1.8rem;
  }

  main > header p {
    font-size: 0.95rem;
  }

  /* The card takes the place of the page's introduction, and some of the sheet's. */
  main:has(.visit) {
    grid-template-rows: auto minmax(min(100svh - 8.5rem, 135vw + 8.5rem), auto) auto auto;
  }

  main:has(.visit) > header p {
    display: none;
  }

  .desk {
    min-height: 14rem;
  }

  .note {
    font-size: 1.05rem;
  }

  .toolbar [aria-pressed="true"] span {
    display: inline;
  }

  .timeline {
    display: grid;
    grid-template-columns: auto minmax(0, 1fr);
    gap: 0 0.8rem;
  }

  .timeline button {
    grid-row: span 2;
    min-width: 8rem;
  }

  .timeline input {
    height: 1.9rem;
  }

  .stage {
    font-size: 0.9rem;
  }

  .plate-dialog .segmented {
    flex-basis: 100%;
  }

  .plate-dialog form > button,
  .send footer > button {
    flex: 1;
  }
}
