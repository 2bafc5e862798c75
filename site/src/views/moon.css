.moon circle { fill: #fdf3dc; opacity: 0.07; }
.moon path { fill: #fdf3dc; opacity: 0.92; }
