<svg xmlns="http://www.w3.org/2000/svg" viewBox="0 0 32 32">
  <path d="M16 6C8-2 0 6 5 17 6 33 12 33 14 23Q16 19 18 23C20 33 26 33 27 17 32 6 24-2 16 6Z" fill="#fffaf0" stroke="#33203a" stroke-width="2" stroke-linejoin="round"/>
</svg>
