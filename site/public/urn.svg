<svg xmlns="http://www.w3.org/2000/svg" viewBox="0 0 32 32">
  <path d="M11 5C2 4 3 13 7 16M21 5c9-1 8 8 4 11" fill="none" stroke="#c8643a" stroke-width="2"/>
  <path d="M10 2h12l-2 7 6 6H6l6-6z" fill="#3fbd8e"/>
  <path d="M6 15h20l-2 8H8z" fill="#cf3a66"/>
  <path d="M8 23h16l-5 5 2 3H11l2-3z" fill="#f2b134"/>
</svg>
