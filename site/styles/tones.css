/* Each treatment has one color, in the diagram, the clauses and the work list. Heavier is darker. */
[data-tone="light_grading"] { --tone: #f2cd68; --on-tone: #3b2b00 }
[data-tone="heavy_grading"] { --tone: #e3902e; --on-tone: #2e1a00 }
[data-tone="new_gravel"] { --tone: light-dark(#a5361a, #c04626); --on-tone: #fff }
[data-tone="ditch_cleaning"] { --tone: #84c0e0; --on-tone: #072c42 }
[data-tone="ditch_recutting"] { --tone: light-dark(#22608f, #2f73a8); --on-tone: #fff }
[data-tone="sound"] { --tone: light-dark(#d7e6cb, #2c3d27); --on-tone: light-dark(#3d5a2c, #b5d1a3) }

/* Hatching always means that a reading is missing, so it shows on a gray printout too. */
:root {
  --hatch: repeating-linear-gradient(135deg, light-dark(#4a423a55, #ffffff45) 0 1.5px, transparent 1.5px 6px);
  --hatch-on-color: repeating-linear-gradient(135deg, #2a1c0a66 0 1.5px, transparent 1.5px 6px);
}

/* Work that isn't funded has a checkered edge, which can't be taken for hatching. */
:root { --checkers: repeating-conic-gradient(#fff 0 25%, #000 0 50%) 0 0 / 6px 6px }

[data-tone="unknown"] { --tone: var(--hatch), var(--card); --on-tone: var(--foreground) }

/* A high-contrast theme would wipe out colors and hatching, and unknown road would look sound. */
.block, .swatch { forced-color-adjust: none }

.swatch {
  display: inline-block;
  flex: none;
  width: 0.8rem;
  height: 0.8rem;
  border-radius: 3px;
  background: var(--tone);
  box-shadow: inset 0 0 0 1px light-dark(#0002, #fff3);
}

.swatch.added { background: linear-gradient(to top, var(--foreground) 3px, #e3902e 3px) }
.swatch.doubt { background: var(--hatch-on-color), #f2cd68 }
.swatch.unfunded { background: var(--checkers) repeat-x, #e3902e }
