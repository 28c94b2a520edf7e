svg {
  position: absolute;
  inset: auto 0 0 auto;
  z-index: -1;
  width: 640px;
  max-width: none;
  height: 130px;
  mask: linear-gradient(to right, transparent, #000 25%);
}

.far { opacity: 0.45 }
.steel { fill: #e9f3f8 }
.platform { fill: #f3c33c }
.hull { fill: #ef6a3a }

.rotor { animation: turn linear infinite }
.boat { animation: bob 2.4s ease-in-out infinite alternate }
.swell { fill: #0a3550; animation: roll 5s linear infinite }
.behind { fill: #1c6a90; animation-duration: 8s }

@keyframes turn { to { rotate: 360deg } }
@keyframes bob { from { rotate: -4deg } to { rotate: 3deg; translate: 0 -2px } }
@keyframes roll { to { translate: -80px } }

@media (width < 820px) {
  svg { right: -90px; width: 480px; height: 98px }
}

@media (prefers-reduced-motion: reduce) {
  .rotor, .boat, .swell { animation: none }
}
