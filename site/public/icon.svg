<svg xmlns="http://www.w3.org/2000/svg" viewBox="-34 -40 68 68" stroke="#2b2233" stroke-width="4" stroke-linecap="round" stroke-linejoin="round">
  <path d="M-20-10q-14-10-8-27q6 12 19 16zM20-10q14-10 8-27q-6 12-19 16z" fill="#e5352f"/>
  <circle r="24" fill="#ffd23f"/>
  <path d="M-14-8l9 5M14-8l-9 5M-10 10q12 7 21-3" fill="none"/>
</svg>
