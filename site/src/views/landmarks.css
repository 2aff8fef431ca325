.landmark {
  display: block;
  width: var(--landmark-width, 8.6em);
  overflow: visible;
  fill: none;
  stroke: var(--ink);
  stroke-width: 1.8;
  stroke-linecap: round;
  stroke-linejoin: round;
}

.ink { fill: var(--ink) }
.white { fill: #fffaf0 }
.red { fill: #e2674a }
.gold { fill: var(--gold) }
.stone { fill: #a9adb8 }
.water { fill: #6fb7c4 }
.brown { fill: #8a5a3b }
.pink { fill: #f5b5b0 }
.beam { fill: #fff3b0; stroke: none; opacity: 0.85 }
