<svg xmlns="http://www.w3.org/2000/svg" viewBox="0 0 32 32">
  <rect width="32" height="32" rx="7" fill="#f6e7c4"/>
  <path d="M0 10h32M0 16h32M0 22h32" stroke="#96660c"/>
  <ellipse cx="14" cy="22" rx="6" ry="4.2" transform="rotate(-24 14 22)" fill="#1c1512"/>
  <path d="M18.8 21V4" stroke="#1c1512" stroke-width="2"/>
</svg>
