.masthead {
  grid-column: 1 / -1;
  position: relative;
  isolation: isolate;
  display: flex;
  align-items: start;
  justify-content: space-between;
  gap: 12px;
  min-height: 132px;
  padding: 14px 12px 14px 20px;
  overflow: clip;
  border-radius: 12px;
  background: linear-gradient(100deg, #0a2c44 25%, #16618a);
  color: #fff;
}

.words { max-width: min(44rem, 100% - 490px) }
h1 { margin: 0; font-size: 14px; font-weight: 600; letter-spacing: 0.02em; color: #9ed2ec }
.tally { margin: 0; font-size: 27px; font-weight: 700; line-height: 1.3; letter-spacing: -0.02em }

.room { position: relative; min-height: 3lh; margin-top: 2px; overflow-wrap: anywhere }
.advice { margin: 0; color: #d8e9f2 }

/* During a drag, the advice that it began with sets the height, so that the charts don't move. */
.room[data-held]::before { content: attr(data-held); visibility: hidden }
.room[data-held] .advice { position: absolute; inset: 0; overflow: clip }

.advice.out-of-date {
  padding-inline-start: 10px;
  border-inline-start: 4px solid;
  color: #ffd27a;
  font-weight: 600;
}

.tools { display: flex; flex: none; gap: 2px }
.tools button { color: #fff }
.tools button:hover:enabled { background: #ffffff26 }
.tools button:focus-visible { outline-color: #fff }

/* Buttons for a finger are wide enough to reach the tallest turbine, so it has to pass below. */
@media (pointer: coarse) {
  .masthead { min-height: 186px }
}

@media (width < 820px) {
  /* The buttons have a row of their own, and the picture has the padding below it. */
  .masthead { flex-direction: column; align-items: stretch; gap: 8px; padding: 14px 14px 96px }
  .words { max-width: none }
  .tally { font-size: 22px }
  .room { min-height: 4lh }
  .tools { align-self: start; border-radius: 8px; background: #0e3a57 }
}
