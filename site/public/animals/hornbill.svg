<svg xmlns="http://www.w3.org/2000/svg" viewBox="0 0 64 64">
  <clipPath id="round"><circle cx="32" cy="32" r="32"/></clipPath>
  <g clip-path="url(#round)">
    <rect width="64" height="64" fill="#bfdcec"/>
    <path d="M4 66c0-14 3-20 3-30 0-11 7-18 16-18 8 0 12 6 12 14 0 9-5 13-3 21l3 13z" fill="#1c1c20"/>
    <path d="M14 32c0 8 5 12 13 12l3-8z" fill="#a9b0b6"/>
    <path d="M29 26c14-1 26 6 31 18-9-5-20-5-31-5-2-4-2-9 0-13z" fill="#b89b6a"/>
    <path d="M30 33c11 0 21 3 29 10" fill="none" stroke="#6b5632"/>
    <path d="M25 19c8-6 22-4 31 5l-6 2 1 6c-7-4-14-6-22-5z" fill="#fff3d3"/>
    <circle cx="22" cy="28" r="3.8" fill="#8fb4d1"/>
    <circle cx="22" cy="28" r="2" fill="#16100c"/>
  </g>
</svg>
