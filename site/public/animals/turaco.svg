<svg xmlns="http://www.w3.org/2000/svg" viewBox="0 0 64 64">
  <clipPath id="round"><circle cx="32" cy="32" r="32"/></clipPath>
  <g clip-path="url(#round)">
    <rect width="64" height="64" fill="#f6d9c8"/>
    <path d="M10 66c0-14 7-20 8-32 1-9 7-14 15-14s13 6 13 13c0 8-5 11-4 18l3 15z" fill="#3f9a48"/>
    <path d="M6 66c1-9 5-15 10-17 6 3 9 9 9 17z" fill="#2b5d8f"/>
    <path d="M15 31c-3-9-1-15 2-20l3 3 3-7 4 4 4-5c8 4 13 12 14 21-9-5-20-4-30 4z" fill="#1f3563"/>
    <path d="M44 27c7 0 11 4 12 9l-12 2c-2-4-2-7 0-11z" fill="#e0412f"/>
    <path d="M24 34c-1 7 3 12 10 13-3-4-5-8-6-13z" fill="#fff"/>
    <circle cx="41.5" cy="30" r="2" fill="#fff"/>
    <circle cx="35.5" cy="30" r="3.8" fill="#e0412f"/>
    <circle cx="35.5" cy="30" r="2.1" fill="#16100c"/>
  </g>
</svg>
