.sketch {
  display: grid;
  place-items: center;
  border-radius: var(--radius);
  background: radial-gradient(circle at 50% 35%, color-mix(in oklab, var(--wall), white 35%), var(--wall));
}

svg { display: block; width: 100%; max-height: var(--sketch-height, 17rem); padding-block: 4% }

.shade-white { --cloth: #fff; --seam: #a9b2bd; --wall: light-dark(#d3dae2, #2c333c) }
.shade-ivory { --cloth: #fffcf0; --seam: #bfae94; --wall: light-dark(#e6cfd3, #40292f) }
.shade-champagne { --cloth: #f6e6c8; --seam: #b79a6a; --wall: light-dark(#cfd8cb, #2b352b) }
.shade-blush { --cloth: #fbe1e0; --seam: #c58f93; --wall: light-dark(#dbd2e0, #352c3c) }

.shadow { fill: #0002 }
.form { fill: #8a7470 }
.cloth, .folds { stroke: var(--seam); stroke-linejoin: round; stroke-linecap: round }
.cloth { fill: var(--cloth) }
.folds { fill: none; opacity: .55 }
.sash { fill: var(--seam) }
