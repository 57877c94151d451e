<svg xmlns="http://www.w3.org/2000/svg" viewBox="0 0 32 32">
  <path d="M7 2h18a5 5 0 0 1 5 5v13a5 5 0 0 1-5 5H15l-8 6v-6a5 5 0 0 1-5-5V7a5 5 0 0 1 5-5Z" fill="#ffcf56" stroke="#2b2140" stroke-width="2" stroke-linejoin="round"/>
  <path d="M16 7.5v7.5M16 20v.1" stroke="#2b2140" stroke-width="3.5" stroke-linecap="round"/>
</svg>
