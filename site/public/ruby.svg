<svg xmlns="http://www.w3.org/2000/svg" viewBox="0 0 32 32">
  <path d="M8 4h16l7 9-15 17L1 13z" fill="#c4113a"/>
  <path d="M16 4l6 9-6 17-6-17z" fill="#ff5470"/>
</svg>
