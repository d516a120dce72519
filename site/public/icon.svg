<svg xmlns="http://www.w3.org/2000/svg" viewBox="0 0 32 32">
  <circle cx="16" cy="16" r="15" fill="#c8372d"/>
  <g fill="#fdf6e0"><circle cx="12" cy="10" r="2.4"/><circle cx="19" cy="9" r="2.4"/><circle cx="17" cy="17" r="2.8"/></g>
</svg>
