.carried {
  position: fixed;
  z-index: 10;
  display: flex;
  transform: translate(-50%, -50%) scale(2.4) rotate(-5deg);
  filter: drop-shadow(0 2px 3px black);
  pointer-events: none;
}
