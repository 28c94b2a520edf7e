@import "stet/look";

@palette { color: #0e6a8c }

:root {
  --font-size: 14px;
  --radius: 8px;

  --paper: light-dark(#edf2f5, #0a151d);
  --panel: light-dark(#fff, #12222d);
  --rule: light-dark(#dde6eb, #233946);
  --night: light-dark(#0c2b4010, #0000004d);
  --alarm: light-dark(#b9312b, #ff8f85);
  --worse: light-dark(#c8501c, #ff9c66);

  /* The board's three columns: a name, the day, and figures. */
  --name-width: 16.5rem;
  --figures-width: 7.25rem;
}

[data-activity="sailing"] { --activity: light-dark(#2f7dc0, #56a3e4) }
[data-activity="climbing"] { --activity: light-dark(#8459c9, #ab88ea) }
[data-activity="lifting"] { --activity: light-dark(#e39a12, #f2b23a) }
[data-activity="inside"] { --activity: light-dark(#17917e, #36bca6) }
[data-activity="outside"] { --activity: light-dark(#7ca524, #a3cb4b) }
[data-activity="leaving"] { --activity: light-dark(#d2558f, #ec84b5) }

[data-grade="fragile"] { --grade: var(--alarm) }
[data-grade="fair"] { --grade: light-dark(#8a5a00, #f2c25e) }
[data-grade="sturdy"] { --grade: light-dark(#14714a, #6fd6a4) }

html, body { background: var(--paper); font-variant-numeric: tabular-nums }

.page {
  display: grid;
  grid-template-columns: 16rem minmax(0, 1fr);
  align-content: start;
  gap: 12px;
  max-width: 1560px;
  min-height: 100dvh;
  margin-inline: auto;
  padding: 12px 16px 24px;
}

.board { display: grid; grid-template-columns: minmax(0, 1fr); gap: 12px; align-content: start }

.panel { background: var(--panel); border: 1px solid var(--rule); border-radius: 12px }
.panel h2 { margin: 0; font-size: 15px; font-weight: 650 }

/* A dialog may be drawn inside a panel, but keeps the look's own small text. */
:where(.panel small:not(dialog *)), .fine-print { font-size: 12px; color: var(--muted-foreground) }
:where(.panel) :is(ol, ul) { margin: 0; padding: 0; list-style: none }

.alarm { color: var(--alarm) }
.worse { color: var(--worse) }

/* A row of the board. */
.track {
  display: grid;
  grid-template-columns: var(--name-width) minmax(0, 1fr) var(--figures-width);
  column-gap: 14px;
  align-items: center;
  padding-inline: 16px;
}

.figures { display: grid; justify-items: end; gap: 1px }

/* An activity's name, after a dot of its color. */
.activity { display: flex; align-items: center; gap: 8px }

.activity::before {
  content: "";
  flex: none;
  width: 10px;
  height: 10px;
  border-radius: 3px;
  background: var(--activity);
}

/* A field in a row of them, with room below for a refusal, so that the row stays level. */
.entry { display: grid; grid-row: span 2; grid-template-rows: subgrid; row-gap: 0 }
.entry > label { align-self: end }
.entry > .field-error { margin-top: 4px }

/* The boat, crew and shift move below the board. */
@media (width < 1200px) {
  .page { grid-template-columns: minmax(0, 1fr) }
}

/* The day takes the whole width, under the name and the figures. */
@media (width < 820px) {
  .page { padding: 8px 8px 24px }
  .track { grid-template-columns: minmax(0, 1fr) auto; padding-inline: 12px }
  .track > :nth-child(2) { grid-area: 2 / 1 / auto / -1 }
}
