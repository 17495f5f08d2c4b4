<?xml version="1.0" encoding="UTF-8"?>
<svg xmlns="http://www.w3.org/2000/svg" width="120mm" height="130mm" viewBox="0 0 120 130">
  <title>A jug on a mat</title>
  <defs>
    <path id="petal" d="M0-3q4-5 0-10q-4 5 0 10z"/>
    <g id="petals"><use href="#petal"/><use href="#petal" transform="rotate(180)"/></g>
  </defs>
  <g id="sketch" style="display:none"><circle cx="55" cy="72" r="34"/></g>
  <g fill="none" stroke="#5a2e1b" stroke-width="0.6" transform="translate(55 10)">
    <path d="M-24 0H16C10 14 12 22 20 32S40 76 18 100H-18C-40 76-28 42-20 32S-12 12-24 0Z"/>
    <path d="M12.6 14a19 21 20 1 1 17.4 42"/>
    <polyline points="-18,36 -12,41 -6,36 0,41 6,36 12,41 18,36"/>
    <g transform="translate(0 68) scale(1.3)">
      <circle r="2"/>
      <use href="#petals"/>
      <use href="#petals" transform="rotate(60)"/>
      <use href="#petals" transform="rotate(120)"/>
    </g>
    <rect x="-42" y="102" width="84" height="7" rx="3.5"/>
    <ellipse cy="24" rx="5" ry="2.5"/>
  </g>
</svg>
