<svg xmlns="http://www.w3.org/2000/svg" viewBox="0 0 32 32">
  <path d="M2 14v5c0 4.4 6.3 8 14 8s14-3.6 14-8v-5z" fill="#17565e"/>
  <ellipse cx="16" cy="14" rx="14" ry="8" fill="#d9a441"/>
  <ellipse cx="16" cy="14" rx="8" ry="4.2" fill="none" stroke="#f6e2b0" stroke-width="1.5"/>
</svg>
