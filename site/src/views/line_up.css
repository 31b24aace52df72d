.line-up { margin: 0 }

svg {
  transform-origin: bottom;
  scale: calc(0.72 + 0.46 * var(--size) / var(--count));
  animation: arrive 0.4s calc(var(--size) * 70ms) backwards;
}

@keyframes arrive { from { translate: 0 -24px; opacity: 0 } }
