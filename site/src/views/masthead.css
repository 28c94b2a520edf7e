.masthead {
  grid-column: 1 / -1;
  position: relative;
  isolation: isolate;
  display: flex;
  align-items: start;
  justify-content: space-between;
  gap: 12px;
  min-height: 132px;
  padding: 14px 12px 14px 20px;
  overflow: clip;
  border-radius: 12px;
  background: linear-gradient(100deg, #0a2c44 25%, #16618a);
  color: #fff;
}

.words { max-width: min(44rem, 100% - 460px) }
h1 { margin: 0; font-size: 14px; font-weight: 600; letter-spacing: 0.02em; color: #9ed2ec }
.tally { margin: 0; font-size: 27px; font-weight: 700; line-height: 1.3; letter-spacing: -0.02em }

/* Room is kept for the longest advice, so that the charts don't move while they're drawn on. */
.advice { min-height: 2lh; margin: 2px 0 0; color: #d8e9f2 }

.advice.out-of-date {
  padding-inline-start: 10px;
  border-inline-start: 4px solid;
  color: #ffd27a;
  font-weight: 600;
}

.tools { display: flex; flex: none; gap: 2px }
.tools button { color: #fff }
.tools button:hover:enabled { background: #ffffff26 }
.tools button:focus-visible { outline-color: #fff }

@media (width < 1100px) {
  .advice { min-height: 3lh }
}

@media (width < 820px) {
  .masthead { padding: 14px 14px 84px }
  .words { max-width: none }
  .tally { font-size: 22px }
  .advice { min-height: 4lh }
  .tools { position: absolute; inset: auto auto 20px 10px; border-radius: 8px; background: #0e3a57 }
}
