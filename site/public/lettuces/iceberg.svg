<svg xmlns="http://www.w3.org/2000/svg" width="100" height="100" viewBox="-50 -50 100 100">
  <defs>
    <g id="leaf">
      <path d="M0 0C-34-10-34-40-10-45Q0-49 10-45C34-40 34-10 0 0Z"/>
      <path d="M0-20V-42M0-33l-10-6M0-33l10-6" fill="none" stroke="#fff" stroke-opacity=".6" stroke-linecap="round"/>
    </g>
    <g id="ring">
      <use href="#leaf" transform="rotate(0)"/>
      <use href="#leaf" transform="rotate(72)"/>
      <use href="#leaf" transform="rotate(144)"/>
      <use href="#leaf" transform="rotate(216)"/>
      <use href="#leaf" transform="rotate(288)"/>
    </g>
  </defs>
  <g stroke="#2a7284" stroke-width="1.8" stroke-linejoin="round">
    <use href="#ring" fill="#6dc3d1" transform="rotate(0) scale(1)"/>
    <use href="#ring" fill="#a3dfe4" transform="rotate(36) scale(0.8)"/>
    <circle r="25" fill="#ddf7f3"/>
    <path d="M-23 9C-14-14 8-20 23-9M-6-11C6-4 12 8 9 23M-17 18C-12 8-4 3 5 1" fill="none" stroke="#6db6c2" stroke-linecap="round"/>
  </g>
</svg>
