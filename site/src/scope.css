.testimony { display: grid; line-height: 1.35 }
.testimony b { font-size: 1.05rem }
