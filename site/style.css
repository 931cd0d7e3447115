@import "stet/look";

@palette { color: #1f5fbf; gray: warm; buttons: ink }

:root {
  --font-size: 14px;
  --spacing: 3.5px;
  --font-heading: "Iowan Old Style", Charter, Georgia, "Liberation Serif", serif;

  --desk: light-dark(#f6f4ef, #151413);
  --rule: light-dark(#0000001a, #ffffff1c);

  /* Each kind of mark has a color, and so has each outcome of a check. */
  --value: light-dark(#1f6fd6, #7fb2f7);
  --heading: light-dark(#7141cf, #bba0fa);
  --total: light-dark(#b98200, #e6b94f);
  --footnote: light-dark(#7d766b, #a8a196);
  --good: light-dark(#1b7a43, #6cd398);
  --bad: light-dark(#c4271c, #ff9187);
  --dispute: light-dark(#c2560c, #ffa45c);
}

/* The colors of the levels of headings. */
.tone-0 { --tone: var(--heading) }
.tone-1 { --tone: light-dark(#0a7c78, #5bd1c9) }
.tone-2 { --tone: light-dark(#bd2d77, #f78fc2) }
.tone-3 { --tone: light-dark(#4b7a12, #a5d466) }
.tone-4 { --tone: light-dark(#3647b8, #9aa7fb) }
.tone-5 { --tone: light-dark(#93532a, #dea57e) }

.app { display: grid; grid-template: auto minmax(0, 1fr) / minmax(0, 1fr); height: 100dvh }
.pane { display: flex; flex-direction: column; height: 100% }
.hint { margin: 0; padding: 4px 12px; background: var(--desk); font-size: 12.5px }

.app > main { display: grid; grid-template: minmax(0, 1fr) / minmax(0, 1fr) 340px }

/* The side panel, and the pieces that its sections share. */
aside { overflow-y: auto; border-left: 1px solid var(--rule); background: var(--card) }

aside > section {
  display: grid;
  grid-template-columns: minmax(0, 1fr);
  gap: 10px;
  padding: 16px;
  border-bottom: 1px solid var(--rule);
  outline: none;
  overflow-wrap: anywhere;
}

aside :is(h2, p, dl, ol, ul) { margin: 0 }

aside h2 {
  color: var(--muted-foreground);
  font: 600 11px var(--font-sans);
  letter-spacing: 0.07em;
  text-transform: uppercase;
}

.steps { display: grid; gap: 6px; padding-left: 20px }
.facts { display: grid; grid-template-columns: minmax(0, 1fr); gap: 5px }
.facts > div { display: flex; align-items: baseline; gap: 12px; justify-content: space-between }
.facts dt { flex: none; max-width: 50% }
.facts dd { margin: 0; text-align: right; font-variant-numeric: tabular-nums }
.facts small { display: inline-block; min-width: 24px; color: var(--muted-foreground) }

.swatch::before {
  content: "";
  display: inline-block;
  flex: none;
  width: 10px;
  height: 10px;
  margin-right: 7px;
  border-radius: 3px;
  background: var(--tone);
}

.field { display: flex; gap: 6px; align-items: center; justify-content: space-between }
.field > * { width: calc(100% - 70px) }
.field .segmented { display: flex }
.field .segmented button { flex: auto; padding-inline: 2px; font-size: 12.5px; white-space: nowrap }

/* On a phone the side panel goes underneath. */
@media (width < 860px) {
  .app { height: auto }
  .app > main { grid-template: max(100dvh - 82px, 560px) auto / minmax(0, 1fr) }
  aside { border-top: 1px solid var(--rule); border-left: none }
}
