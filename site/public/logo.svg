<svg xmlns="http://www.w3.org/2000/svg" viewBox="0 0 36 36">
  <circle cx="18" cy="10" r="8.4" fill="#d6933f"/>
  <circle cx="9" cy="25.6" r="8.4" fill="#d8c9ab"/>
  <circle cx="27" cy="25.6" r="8.4" fill="#247b7e"/>
</svg>
