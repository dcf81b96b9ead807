.stage { position: relative; grid-area: 2 / 1; container-type: size; overflow: hidden }
canvas { position: absolute; inset: 0; width: 100%; height: 100% }
