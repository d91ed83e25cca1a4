<svg xmlns="http://www.w3.org/2000/svg" viewBox="0 0 32 32">
  <circle cx="16" cy="16" r="16" fill="#100f1c"/>
  <path d="M16 5L26 22H6Z" fill="#9152ff66" stroke="#ff8a52" stroke-width="2.5" stroke-linejoin="round"/>
  <path d="M16 6h0M25 21.5h0M7 21.5h0" stroke="#fffaf0" stroke-width="5" stroke-linecap="round"/>
</svg>
