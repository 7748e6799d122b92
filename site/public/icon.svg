<svg xmlns="http://www.w3.org/2000/svg" viewBox="0 0 32 32">
  <rect width="32" height="32" rx="6" fill="#1d3b34"/>
  <rect x="6" y="9" width="4" height="17" rx="1" fill="#f4ead2"/>
  <rect x="11.5" y="6" width="7" height="20" rx="1" fill="#e2b04a"/>
  <rect x="21.5" y="10" width="4" height="16" rx="1" fill="#f4ead2" transform="rotate(-12 23.5 18)"/>
</svg>
