<svg xmlns="http://www.w3.org/2000/svg" viewBox="0 0 32 32">
  <rect width="32" height="32" rx="7" fill="#0b5645"/>
  <path d="M6 26V5h5v21z" fill="#ffc861"/>
  <path d="M13 26V14h5v12zm7 0v-7h6v7z" fill="#f2fbf7"/>
</svg>
