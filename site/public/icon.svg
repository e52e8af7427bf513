<svg xmlns="http://www.w3.org/2000/svg" viewBox="0 0 32 32">
  <rect x="12" width="20" height="20" rx="3" fill="#4596ff"/>
  <rect x="6" y="6" width="20" height="20" rx="3" fill="#ffd23f"/>
  <rect y="12" width="20" height="20" rx="3" fill="#2fc76e" opacity="0.8"/>
</svg>
