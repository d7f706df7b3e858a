<svg xmlns="http://www.w3.org/2000/svg" viewBox="0 0 32 32">
  <rect x="13.5" y="20" width="5" height="12" fill="#6d4a2c"/>
  <rect x="2.5" y="3.5" width="27" height="19" rx="4" fill="#fffaeb" stroke="#23714a" stroke-width="3"/>
  <path d="M1 18L31 8" stroke="#d11f2f" stroke-width="6"/>
</svg>
