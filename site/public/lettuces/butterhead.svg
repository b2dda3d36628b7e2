<svg xmlns="http://www.w3.org/2000/svg" width="100" height="100" viewBox="-50 -50 100 100">
  <defs>
    <g id="leaf">
      <path d="M0 0C-26-14-27-47 0-47C27-47 26-14 0 0Z"/>
      <path d="M0-12V-40" fill="none" stroke="#fffbe0" stroke-opacity=".6" stroke-linecap="round"/>
    </g>
    <g id="ring">
      <use href="#leaf" transform="rotate(0)"/>
      <use href="#leaf" transform="rotate(60)"/>
      <use href="#leaf" transform="rotate(120)"/>
      <use href="#leaf" transform="rotate(180)"/>
      <use href="#leaf" transform="rotate(240)"/>
      <use href="#leaf" transform="rotate(300)"/>
    </g>
  </defs>
  <g stroke="#86691a" stroke-width="1.8" stroke-linejoin="round">
    <use href="#ring" fill="#d9b92e" transform="rotate(0) scale(1)"/>
    <use href="#ring" fill="#efd54d" transform="rotate(30) scale(0.78)"/>
    <use href="#ring" fill="#f9e87c" transform="rotate(0) scale(0.55)"/>
    <use href="#ring" fill="#fff5b3" transform="rotate(30) scale(0.33)"/>
    <circle r="4" fill="#fffbe0" stroke-width="1"/>
  </g>
</svg>
