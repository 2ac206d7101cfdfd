<svg xmlns="http://www.w3.org/2000/svg" viewBox="-50 -50 100 100">
  <g fill="#e9a3d0">
    <ellipse cy="-26" rx="14" ry="22"/>
    <ellipse cy="-26" rx="14" ry="22" transform="rotate(135)"/>
    <ellipse cy="-26" rx="14" ry="22" transform="rotate(-135)"/>
  </g>
  <g fill="#b0307f">
    <ellipse cy="-25" rx="19" ry="24" transform="rotate(75)"/>
    <ellipse cy="-25" rx="19" ry="24" transform="rotate(-75)"/>
    <ellipse cy="17" rx="10" ry="15"/>
  </g>
  <circle r="8" fill="#ffd24d"/>
</svg>
