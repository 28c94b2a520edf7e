.masthead {
  grid-column: 1 / -1;
  position: relative;
  isolation: isolate;
  display: flex;
  align-items: start;
  justify-content: space-between;
  gap: 12px;
  min-height: 132px;
  padding: 14px 12px 14px 20px;
  overflow: clip;
  border-radius: 12px;
  background: linear-gradient(100deg, #0a2c44 25%, #16618a);
  color: #fff;
}

.words { max-width: min(44rem, 58%) }
h1 { margin: 0; font-size: 14px; font-weight: 600; letter-spacing: 0.02em; color: #9ed2ec }
.tally { margin: 0; font-size: 27px; font-weight: 700; line-height: 1.3; letter-spacing: -0.02em }
.advice { margin: 2px 0 0; color: #d8e9f2 }

.tools { display: flex; flex: none; gap: 2px }
.tools button { color: #fff }
.tools button:hover:enabled { background: #ffffff26 }
.tools button:focus-visible { outline-color: #fff }

@media (width < 1100px) {
  .masthead { padding: 14px 8px 104px 16px; flex-wrap: wrap }
  .words { max-width: none; flex: 1 1 100% }
  .tally { font-size: 23px }
  .tools { position: absolute; inset: auto auto 8px 8px; border-radius: 8px; background: #0a2c44b3 }
}
