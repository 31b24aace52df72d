.close-up { display: grid; align-content: center; justify-items: center; padding: 6px 8px 10px; overflow: hidden }

svg { width: 100%; max-width: 250px; overflow: visible }
p { display: grid; align-content: center; text-align: center }
strong { font: 600 1.2rem var(--font-heading) }
span { font-size: 0.85rem; opacity: 0.85 }

text { fill: var(--bowl); font-size: 28px; font-weight: 700; text-anchor: middle }
.inside { fill: #41707f }
.wall { fill: var(--bowl) }
.foot { fill: #c9b08e }
.guide { stroke: var(--cream); stroke-dasharray: 2 4; opacity: 0.5 }
.sparks { stroke: var(--fit); stroke-width: 4; stroke-linecap: round; animation: spark 0.3s 0.3s backwards }

.waiting { transform: translateY(-14px) rotate(-6deg) scale(2); opacity: 0.85 }
.falls_in { transform: translate(3px, 37px) rotate(-15deg) scale(1.72); animation: fall 0.6s ease-in }
.fits { transform: scale(2.48); animation: fit 0.3s ease-in }
.overhangs { transform: scale(3.25, 2.5); animation: rock 0.75s ease-in-out }

@keyframes fall {
  0% { transform: translate(0, -40px) rotate(0) scale(2.2) }
  55% { transform: translate(0, 38px) rotate(5deg) scale(1.72) }
  80% { transform: translate(4px, 36px) rotate(-20deg) scale(1.72) }
}

@keyframes rock {
  0% { translate: 0 -40px }
  40% { translate: 0; rotate: 0deg }
  60% { translate: 0 -4px; rotate: 4deg }
  80% { translate: 0 -2px; rotate: -2deg }
}

@keyframes fit { from { translate: 0 -40px } }
@keyframes spark { from { scale: 0.7; opacity: 0 } }

@media (max-width: 900px) {
  .close-up { grid-template-columns: 140px minmax(0, 280px); align-items: center; justify-content: center }
  strong { font-size: 1.05rem }
}
