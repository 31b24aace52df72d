.winder {
  position: sticky;
  top: 0;
  z-index: 4;
  display: grid;
  grid-template-rows: auto minmax(0, 1fr);
  height: var(--winder-height);
  padding: 4px 16px 0;
  border: 1px solid var(--rule);
  border-radius: 12px;
  background: var(--panel);
  box-shadow: 0 4px 10px -6px #3d240ea0;
}

/* The number goes above, since a long game on a phone needs all of the width for its slider. */
span { font-size: 0.85rem; font-weight: 600; line-height: 16px }
input { width: 100%; height: 100%; min-height: 0 }
