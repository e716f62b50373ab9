<svg xmlns="http://www.w3.org/2000/svg" viewBox="0 0 32 32">
  <rect width="32" height="32" rx="6" fill="#a5543a"/>
  <path fill="#f8d3b0" d="M4 12 16 4l12 8zM7 14h4v10H7zM14 14h4v10h-4zM21 14h4v10h-4zM4 25h24v3H4z"/>
</svg>
