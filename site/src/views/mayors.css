.portrait {
  display: block;
  width: 100%;
  border: 2px solid var(--ink);
  border-radius: 50%;
  background: #ddd4f7;
  fill: none;
  stroke: var(--ink);
  stroke-width: 2.2;
  stroke-linecap: round;
  stroke-linejoin: round;
}

.robe { fill: #5a44a8 }
.chain { stroke: var(--gold); stroke-width: 6; stroke-dasharray: 0 7 }
.hat { fill: #343a56 }
.gold { fill: var(--gold) }
.white { fill: #fffaf0 }
.silver { fill: #dcdde6 }
.ruddy { fill: #f8c4a4 }
.brown { fill: #b9794f }
.pale { fill: #efe0cc }
.nose { fill: #ec8f80 }
.lens { fill: #ffffffaa }
.lips { fill: #c93553; stroke-width: 1.2 }
