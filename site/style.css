@import "stet/look";

@palette { color: #1f9fb0 }

.bathroom { min-height: 100dvh; background: #0d3540 }
.finger { display: block; margin: auto }
