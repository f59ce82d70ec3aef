.countdown { display: flex; flex-wrap: wrap; align-items: baseline; gap: 0 0.75rem }
.countdown b { font-size: clamp(3rem, 7vw, 4.5rem); line-height: 1 }
progress { width: 100% }
