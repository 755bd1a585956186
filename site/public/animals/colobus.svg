<svg xmlns="http://www.w3.org/2000/svg" viewBox="0 0 64 64">
  <clipPath id="round"><circle cx="32" cy="32" r="32"/></clipPath>
  <g clip-path="url(#round)">
    <rect width="64" height="64" fill="#b9d9c4"/>
    <path d="M4 66c2-16 12-22 28-22s26 6 28 22z" fill="#fff"/>
    <path d="M14 66c1-13 7-20 18-20s17 7 18 20z" fill="#1c1c20"/>
    <ellipse cx="32" cy="25" rx="18" ry="17" fill="#1c1c20"/>
    <path d="M32 21c-8-3-15-1-17 6l-3 6 3 1-2 6 4 0 0 5 5-1 3 6 4-2 3 4 3-4 4 2 3-6 5 1 0-5 4 0-2-6 3-1-3-6c-2-7-9-9-17-6z" fill="#fff"/>
    <path d="M32 26c-5-3-11-2-11 4 0 4 3 5 4 8s3 6 7 6 6-3 7-6 4-4 4-8c0-6-6-7-11-4z" fill="#3d3d44"/>
    <g fill="#d9a55b"><circle cx="27" cy="30" r="2.3"/><circle cx="37" cy="30" r="2.3"/></g>
    <g fill="#000"><circle cx="27" cy="30" r="1.3"/><circle cx="37" cy="30" r="1.3"/><path d="M29.5 35h5l-2.5 3z"/></g>
    <path d="M28.5 40.5q3.5-1 7 0" fill="none" stroke="#aaa" stroke-linecap="round"/>
  </g>
</svg>
