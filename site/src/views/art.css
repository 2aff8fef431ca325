.art {
  display: block;
  overflow: visible;
  fill: none;
  stroke: var(--ink);
  stroke-width: 3;
  stroke-linecap: round;
  stroke-linejoin: round;
}

.skin { fill: #fbd5b5 }
.tan { fill: #b9794f }
.blue { fill: #5b9bc8 }
.green { fill: #4f9a72 }
.crust { fill: #e9a548 }
.pastry { fill: #f8d487 }
.jam { fill: #c93553; stroke-width: 2 }
.bonnet { fill: #fffaf0 }
.eyes { stroke-width: 5.5 }
.blush { fill: #f6a9a0; stroke: none }
.kiss { fill: #d8274d; stroke: #fbd5b5; stroke-width: 1.2 }
