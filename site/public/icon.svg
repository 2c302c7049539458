<svg xmlns="http://www.w3.org/2000/svg" viewBox="-16 -16 32 32">
  <g transform="rotate(-28)">
    <ellipse cy="2" rx="15" ry="9" fill="#8a5c12"/>
    <ellipse cy="-1" rx="15" ry="9" fill="#e5ae32"/>
    <ellipse cy="-1" rx="10" ry="5.5" fill="none" stroke="#fff2b8" stroke-width="1.5"/>
  </g>
</svg>
