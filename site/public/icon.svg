<svg xmlns="http://www.w3.org/2000/svg" viewBox="0 0 100 100" fill="none" stroke="#22283f" stroke-width="6" stroke-linecap="round">
  <circle cx="50" cy="50" r="45" fill="#fbd5b5"/>
  <path d="M50 6 q-14 12 -3 18 q10 1 8 -8 M34 46 v5 M66 46 v5 M38 70 q9 9 18 0"/>
  <ellipse cx="75" cy="66" rx="11" ry="7" fill="#d8274d" stroke="none"/>
</svg>
