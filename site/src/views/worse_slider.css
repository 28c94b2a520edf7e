.panel {
  position: sticky;
  top: 6px;
  z-index: 2;
  padding-block: 8px 4px;
  box-shadow: 0 4px 14px -8px #0c2b4066;
}

small { display: block }

.slider { display: grid }
.slider input { width: 100%; height: 18px; min-height: 0; margin: 0; padding: 0 }

/* The margin lines each step up with the middle of the slider's thumb. */
.steps { display: flex; align-items: end; gap: 1px; height: 20px; margin-inline: 3px }
.steps span { flex: 1; min-height: 1px; border-radius: 1px; background: light-dark(#c9d7df, #35505f) }
.steps .reached { background: var(--worse) }

.ticks {
  display: flex;
  justify-content: space-between;
  margin-inline: -4px;
  font-size: 10px;
  line-height: 12px;
  color: var(--muted-foreground);
}

.reading { text-align: end }
.reading strong { font-size: 17px }

@media (width < 820px) {
  .question small { display: none }
  .reading { display: flex; align-items: baseline; gap: 8px }
  .reading strong { font-size: 15px }
}
