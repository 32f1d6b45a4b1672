@import "stet/look";

@palette { color: #a8352a }

.game { position: fixed; inset: 0; }
canvas { display: block; width: 100%; height: 100%; }
