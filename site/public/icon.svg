<svg xmlns="http://www.w3.org/2000/svg" viewBox="-84 -72 168 168" stroke-linecap="round" stroke-linejoin="round">
  <path d="M -34 50 v 26 M 0 56 v 26 M 34 50 v 26" stroke="#4b83d4" stroke-width="13"/>
  <path d="M -52 26 a 21 21 0 0 1 -6 -41 a 27 27 0 0 1 44 -15 a 26 26 0 0 1 48 8 a 24 24 0 0 1 22 48 Z" fill="#8894b3" stroke="#2b2a3d" stroke-width="9"/>
</svg>
