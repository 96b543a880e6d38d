<svg xmlns="http://www.w3.org/2000/svg" viewBox="-16 -16 32 32">
  <rect x="-16" y="-16" width="32" height="32" rx="7" fill="#b5432e"/>
  <path d="M-6-8V8M-6-1C-4-10 6-10 6-2V8" fill="none" stroke="#fbf4e4" stroke-width="3.5" stroke-linecap="round" transform="skewX(-8)"/>
</svg>
