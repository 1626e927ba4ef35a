.skin { fill: var(--skin); }
.hair { fill: var(--hair); }
.coat { fill: var(--coat); }

.town { --coat: #a9adc4; }
.odile { --skin: #f6d3b8; --hair: #b9502e; --coat: var(--plum); }
.bram { --skin: #f3bd98; --hair: #7a4a2a; --coat: #6aa5d8; }
.tomas { --skin: #d9a173; --hair: #4a3226; --coat: var(--leaf); }
.asha { --skin: #bd8158; --hair: #33262b; --coat: var(--white); }
.augustus { --skin: #f2dac6; --hair: #eeeae2; --coat: #56505e; }
.nell { --skin: #a5704c; --hair: #cfcac4; --coat: #33608f; }
