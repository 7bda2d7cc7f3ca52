<svg xmlns="http://www.w3.org/2000/svg" viewBox="0 0 64 64">
  <path d="M24 42c-2 10-10 4-12 10s-6 6-9 8" fill="none" stroke="#8a7655" stroke-width="2" stroke-linecap="round"/>
  <path d="M14 43l8 10 1-9-10 8z" fill="#d8352a"/>
  <path d="M57 5l-1 25-32 12 9-34z" fill="#ffd45e" stroke="#fff" stroke-width="4" stroke-linejoin="round" paint-order="stroke"/>
  <path d="M45 19L57 5l-1 25zM45 19L24 42l9-34z" fill="#d8352a"/>
</svg>
