<svg xmlns="http://www.w3.org/2000/svg" viewBox="-32 -28 64 64">
  <path d="M-29 0C-29 16-21 27-11 31V35H11V31C21 27 29 16 29 0Z" fill="#4f93b5"/>
  <path d="M-29 0Q-22-14-4-17V-25H4V-17Q22-14 29 0Z" fill="#dd8a55"/>
</svg>
