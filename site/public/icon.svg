<svg xmlns="http://www.w3.org/2000/svg" viewBox="0 0 32 32">
  <path d="M16 1C9 1 4 12 4 19a12 12 0 0 0 24 0C28 12 23 1 16 1Z" fill="#b9d6cf"/>
  <path d="M16 28a9 9 0 0 0 0-18 6 6 0 0 0 0 12 3.5 3.5 0 0 0 0-7" fill="none" stroke="#2f6532" stroke-width="2.6" stroke-linecap="round"/>
</svg>
