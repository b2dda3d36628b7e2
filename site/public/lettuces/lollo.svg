<svg xmlns="http://www.w3.org/2000/svg" width="100" height="100" viewBox="-50 -50 100 100">
  <defs>
    <g id="leaf">
      <path d="M0 0L-18-24Q-27-28-20-34Q-24-43-13-41Q-11-51-3-45Q3-52 8-44Q18-48 16-38Q27-37 20-29Q24-23 17-22Z"/>
      <path d="M0-10V-38M0-26l-9-8M0-26l9-8" fill="none" stroke="#ffd9df" stroke-opacity=".6" stroke-linecap="round"/>
    </g>
    <g id="ring">
      <use href="#leaf" transform="rotate(0)"/>
      <use href="#leaf" transform="rotate(60)"/>
      <use href="#leaf" transform="rotate(120)"/>
      <use href="#leaf" transform="rotate(180)"/>
      <use href="#leaf" transform="rotate(240)"/>
      <use href="#leaf" transform="rotate(300)"/>
    </g>
  </defs>
  <g stroke="#611233" stroke-width="1.8" stroke-linejoin="round">
    <use href="#ring" fill="#a92a55" transform="rotate(0) scale(1)"/>
    <use href="#ring" fill="#d2456f" transform="rotate(30) scale(0.76)"/>
    <use href="#ring" fill="#ef7f98" transform="rotate(5) scale(0.5)"/>
    <circle r="6.5" fill="#d9ec9c" stroke-width="1"/>
  </g>
</svg>
