.scenery { display: block; width: 100%; overflow: visible; }

path { fill: none; stroke-linecap: round; stroke-linejoin: round; }
text { text-anchor: middle; }

.bank { stroke: light-dark(#dde6cf, #1c2b27); stroke-width: 78; }
.river { stroke: light-dark(#b3d7e6, #17374b); stroke-width: 56; }
.park { fill: light-dark(#d3e4bd, #1c3126); }
.houses { fill: light-dark(#e3d9c7, #262d36); }
.trees { stroke: light-dark(#c0d6a8, #244030); stroke-width: 11; }

.kerb { stroke: light-dark(#d8cdb8, #12171d); stroke-width: 16; }
.kerb.grade-main { stroke: light-dark(#e2c88f, #12171d); stroke-width: 21; }
.kerb.grade-bridge { stroke: light-dark(#968a76, #66707d); stroke-width: 22; stroke-linecap: butt; }
.tarmac { stroke: light-dark(#fff, #333c47); stroke-width: 13; }
.tarmac.grade-bridge { stroke-width: 16; }
.tarmac.grade-main { stroke: light-dark(#fdf0cb, #474a49); stroke-width: 18; }

.street-name { font-size: 10px; fill: light-dark(#7b7262, #a0a9b5); }
.river-name, .park-name { font: italic 15px Georgia, serif; letter-spacing: 0.08em; }
.river-name { fill: light-dark(#44788f, #6fa6c4); }
.park-name { fill: light-dark(#557340, #7fae8b); }

.shop path { fill: light-dark(#7a6248, #c4ab8d); stroke: var(--land); stroke-width: 2; }
