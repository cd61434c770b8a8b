.lot { display: flex; align-items: start; gap: 0.75rem; }
.about { display: grid; flex: 1; gap: 0.1rem; min-width: 0; overflow-wrap: anywhere; }
h3 { margin: 0; font-size: 1.05rem; line-height: 1.2; }
p { margin: 0; font-size: 0.83rem; line-height: 1.35; }
b { font-weight: 600; }
