.gold { display: flex }
.gold :global(svg) { color: #b9860f; fill: #f5c531 }
