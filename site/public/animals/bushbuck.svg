<svg xmlns="http://www.w3.org/2000/svg" viewBox="0 0 64 64">
  <clipPath id="round"><circle cx="32" cy="32" r="32"/></clipPath>
  <g clip-path="url(#round)">
    <rect width="64" height="64" fill="#f1dcae"/>
    <path d="M27 23c-4-6 0-8-3-12s-2-5-2-8c5 5 3 6 6 10s1 6 3 10zM37 23c4-6 0-8 3-12s2-5 2-8c-5 5-3 6-6 10s-1 6-3 10z" fill="#33261d"/>
    <path d="M24 29C15 31 9 26 7 18c8-1 15 2 18 7zM40 29c9 2 15-3 17-11-8-1-15 2-18 7z" fill="#6b3f22"/>
    <path d="M22 27c-6 0-9-3-11-6 5 0 8 2 11 6zM42 27c6 0 9-3 11-6-5 0-8 2-11 6z" fill="#f3c9ae"/>
    <path d="M19 66l5-26h16l5 26z" fill="#54301a"/>
    <path d="M25 57q7 4 14 0l-2 4q-5 2-10 0z" fill="#fff"/>
    <path d="M32 20c-8 0-11 5-11 11s5 11 6 17c1 4 3 5 5 5s4-1 5-5c1-6 6-11 6-17s-3-11-11-11z" fill="#8d5429"/>
    <path d="M30 30h4l1.5 17h-7z" fill="#54301a"/>
    <g fill="#16100c"><circle cx="25.5" cy="33" r="2"/><circle cx="38.5" cy="33" r="2"/><ellipse cx="32" cy="48.5" rx="4" ry="2.8"/></g>
    <g fill="#fff"><circle cx="26" cy="39" r="1.2"/><circle cx="38" cy="39" r="1.2"/></g>
  </g>
</svg>
