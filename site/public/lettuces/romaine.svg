<svg xmlns="http://www.w3.org/2000/svg" width="100" height="100" viewBox="-50 -50 100 100">
  <defs>
    <g id="leaf">
      <path d="M0 0C-17-12-17-36 0-48C17-36 17-12 0 0Z"/>
      <path d="M0-8V-42M0-26l-6-7M0-26l6-7" fill="none" stroke="#e6ffd0" stroke-opacity=".6" stroke-linecap="round"/>
    </g>
    <g id="ring">
      <use href="#leaf" transform="rotate(0)"/>
      <use href="#leaf" transform="rotate(51)"/>
      <use href="#leaf" transform="rotate(103)"/>
      <use href="#leaf" transform="rotate(154)"/>
      <use href="#leaf" transform="rotate(206)"/>
      <use href="#leaf" transform="rotate(257)"/>
      <use href="#leaf" transform="rotate(309)"/>
    </g>
  </defs>
  <g stroke="#17552b" stroke-width="1.8" stroke-linejoin="round">
    <use href="#ring" fill="#2f8f46" transform="rotate(0) scale(1)"/>
    <use href="#ring" fill="#46b057" transform="rotate(26) scale(0.76)"/>
    <use href="#ring" fill="#7bd06f" transform="rotate(0) scale(0.5)"/>
    <circle r="6" fill="#c9f0a0" stroke-width="1"/>
  </g>
</svg>
