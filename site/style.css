@import "stet/look";

@palette { color: #e9b44c; gray: warm }

.map { display: block; width: 100%; aspect-ratio: 940 / 700 }
